// Setting the clear ground, with g and e.
import ../groves { drawn }
import ../plot { Plot }
import ../screens { Screen, after, patch, setting }

test "e lets a stem fall past the edge" {
  expect Screen.new(drawn("X.\n..")).shows("Blocked. Obstacles or edges")
  screen = after("e", on: drawn("X.\n.."))
  expect screen.shows("To cut 1") and screen.shows("open edges")
  expect screen.shows("Check that the ground there is clear")
  expect after("ee").shows("only inside the plot") and not after("ee").shows("open edges")
}

test "g sets the clear ground that a stem needs, and one u takes back all four figures" {
  var screen = after("5m", on: patch)
  expect screen.figures() == (0, 0, 0, 0) and screen.shows("Marked but blocked 1")
  screen.press(setting(9, 0, 0, 0))
  expect screen.shows("Marked but blocked 1")
  screen.press(setting(10, 0, 0, 0))
  expect screen.falls() == ["N"] and screen.state.dialog is :closed
  screen.press("u")
  expect screen.figures() == (9, 0, 0, 0)
  screen.press(setting(1, 2, 3, 4) + "u")
  expect screen.figures() == (9, 0, 0, 0)
  screen.press("r")
  expect screen.figures() == (1, 2, 3, 4)
  expect after("j5m" + setting(9, 0, 0, 0), on: patch).falls() == ["N"]
}

test "the box of clear ground shows the figures, Enter keeps each as shown, and Esc cancels" {
  var screen = after(setting(1, 8, 99, 2) + "g")
  for shown in ["North 1 ", "East 8 ", "South 99 ", "West 2 "] { expect screen.shows(shown) }
  screen.press("\r 0\r\r\r")
  expect screen.figures() == (1, 0, 99, 2)
  screen.press("g5\r5\r5\r5\x1b")
  expect screen.figures() == (1, 0, 99, 2) and screen.state.dialog is :closed

  // Keeping all four isn't a change.
  screen.press("g\r\r\r\ru")
  expect screen.figures() == (1, 8, 99, 2)
}

test "of two bad figures of clear ground, the warning names the first" {
  screen = after("g100\rx\r\r\r")
  expect screen.state.notice
    == :warning("Give the clear ground to the north in whole metres, from 0 to 99.")
  expect screen.state.dialog is :clear_ground(_)
}

test "a bad figure gives a warning that names its side, changes nothing and leaves the box open" {
  (field, bad) = (each(0..4), each("100", "-1", "2.5", "x"))
  var screen = after("g" + "7\r".repeat(field) + "{bad}\r" + "7\r".repeat(3 - field))
  side = ["north", "east", "south", "west"][field]
  expect screen.shows("to the {side} in whole metres, from 0 to 99.")
  expect screen.figures() == (0, 0, 0, 0) and screen.state.dialog is :clear_ground(_)

  // Up goes back to the field, and Ctrl-U empties it.
  screen.press("\x1b[A".repeat(3 - field) + "\x157" + "\r".repeat(4 - field))
  expect screen.figures() == (7, 7, 7, 7) and screen.state.dialog is :closed
}

test "e shuts the edges if any has clear ground, and otherwise opens them all" {
  var screen = after("5m" + setting(7, 0, 0, 7), on: patch)
  expect screen.falls() == ["NW"]
  screen.press(setting(7, 0, 0, 6))
  expect screen.shows("Marked but blocked 1")
  screen.press("e")
  expect screen.figures() == (0, 0, 0, 0)
  screen.press("e")
  expect screen.figures() == (99, 99, 99, 99) and screen.shows("open edges")
}

test "the screen gives the four figures, even on the largest plot, unless all are 0 or all are 99" {
  side = each(1, 10_000)
  var screen = Screen.new(Plot.new(2027, plot.Metres(side), plot.Metres(side)))
  expect not screen.shows("Clear ground") and not screen.shows("open edges")
  screen.press(setting(10, 80, 99, 20))
  expect screen.shows("Clear ground: N 10 m, E 80 m, S 99 m, W 20 m")
    and not screen.shows("open edges")
  screen.press(setting(99, 99, 99, 99))
  expect not screen.shows("Clear ground") and screen.shows("open edges")
}

test "the figures of clear ground don't hide the plot's last row" {
  expect after(setting(1, 0, 0, 0) + "JJJJ7").shows("o7")
}
