// The cursor, the help and what the screen shows. The tests of the other keys are in keys/.
import ./ground { Spot }
import ./groves { drawn }
import ./plot { Plot }
import ./screens { Screen, after }

const right = "\x1b[C"
const down = "\x1b[B"

test "the cursor moves by a square or by five metres, and stops at the edge" {
  expect after("{right}{down}lj").state.cursor == Spot { x: 2, y: 2 }
  expect after("LJkh").state.cursor == Spot { x: 9, y: 9 }
  expect after("lHK").state.cursor == Spot { x: 0, y: 0 }
  expect after("LLLLLLLJJJJJ").state.cursor == Spot { x: 59, y: 39 }
}

test "the arrows, Delete and = do what their other keys do" {
  (key, other) = each(
    ("\x1b[A", "k"),
    ("\x1b[D", "h"),
    ("\x1b[1;2A", "K"),
    ("\x1b[1;2B", "J"),
    ("\x1b[1;2C", "L"),
    ("\x1b[1;2D", "H"),
    ("\x1b[3~", "x"),
    ("=", "+"),
  )
  expect after("LJ4{key}").text == after("LJ4{other}").text
  expect after("LJ4{key}").text != after("LJ4").text
}

test "a notice stays until the next key" {
  expect after("u").shows("nothing to undo") and not after("ul").shows("nothing to undo")
}

test "the cuts are numbered on the map, and listed in order" {
  row_of_three = drawn("X.....X.....X.......\n=...................")
  screen = Screen.new(row_of_three)
  expect screen.shows("03→ → → → → 02→ ░░ ░░░░01░░░░") and screen.shows("Cut 3: falls E, 3.5 m")
  expect screen.shows("1 E 6 m E, 0 m S") and screen.shows("To cut 3")
  expect after("v", on: row_of_three).shows("02→ → → → → 01→ → → → → → →")
  expect after("vv", on: row_of_three).text == screen.text
}

test "a lane is shown even if its stump is off the screen" {
  var screen = Screen.new(Plot.new(2027, 60, 1))
  screen.press("\r2020\r400\rmvLLLLLLLLLL")
  expect screen.shows("→ → →") and not screen.shows("01")
}

test "the main keys fit on the last line, and ? explains them all" {
  expect after("").shows("? help") and after("").shows("q quit")
  expect after("?").shows("change the cutting age") and after("?").shows("a new gap")
  expect after("?").shows("g set the clear ground")
    and after("?").shows("o start or stop obstacles")
  expect after("?").shows("XX an obstacle") and not after("?").shows("…")
  for key in ["\x1b", "?", "q"] { expect after("?{key}").state.dialog is :closed }
}

test "the help names a, and all of it fits 80 × 24" {
  screen = after("?")
  expect screen.shows("a mark what blocks a stem") and screen.shows("q quit; all is saved")
  expect screen.shows("Keys (Esc closes this)") and screen.shows("░░ a new gap")
}

test "the map scrolls to the cursor" {
  screen = after("1LLLLLLJJJJ7")
  expect screen.shows("o7") and not screen.shows("o1") and screen.shows("29.5 m E, 19.5 m S")
}

test "a screen of any size can be drawn" (columns: u8, rows: u8) {
  var screen = after("4L5")
  screen.session.resize((Int(columns), Int(rows)))
  screen.press("j")
}
