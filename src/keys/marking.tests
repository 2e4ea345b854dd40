// Marking and suggesting stems, the cutting age, and going through the cuts.
import ../ground { Spot }
import ../groves { drawn }
import ../screens { Screen, after }

test "m marks and unmarks an old stem, and c clears every mark" {
  expect after("4ml5 ").state.plot().marked.size == 2
  expect after("4ml5mm").state.plot().marked.size == 1
  expect after("4ml5mc").state.plot().marked.is_empty()
}

test "m warns on open ground" { expect after("m").shows("There's no stem here to mark.") }

test "a young stem can't be marked until the cutting age is lowered" {
  expect after("2m").shows("below the cutting age") and after("2m").state.plot().marked.is_empty()
  expect after("2-m").state.plot().marked.size == 1
  expect after("---").shows("from 1 to 99") and after("---").shows("Harvest at age 1")
}

test "the cutting age stops at 99, and going past that leaves nothing to undo" {
  var screen = after("+".repeat(97))
  expect screen.shows("Harvest at age 99 ")
  expect screen.shows("The cutting age can be from 1 to 99 years.")
  screen.press("u")
  expect screen.shows("Harvest at age 98 ")
}

test "the grower is told when a stem loses its mark" {
  expect after("3ml4m+").shows("Unmarked 1 stem below the cutting age.")
  expect after("3m2").shows("Unmarked 1 stem below the cutting age.")
}

test "Tab and Shift-Tab go round the cuts in order, and then the blocked stems" {
  picture = "X.y...X.....X.......\n=..................."
  for (keys, x) in [("\t", 12), ("\t\t", 6), ("\t\t\t", 0), ("\t\t\t\t", 12), ("\x1b[Z", 0)] {
    expect after("j{keys}", on: drawn(picture)).state.cursor == Spot { x, y: 0 }
  }

  expect after("\t").shows("No stem is marked.")
  expect after(each("jd\t", "jo\t"), on: drawn(picture)).state.drawing is none
}

test "a blocked stem says what's in its way, and falls once that's marked too" {
  var screen = Screen.new(drawn("X..o........\n............"))
  expect screen.shows("!!→ → •7→") and screen.shows("has 1 stem in it")
  expect screen.shows("Its best lane, E,")
  screen.press("lllm")
  expect screen.shows("To cut 2") and screen.shows("Marked but blocked 0")
}

test "marking a stem shows the gap that it would open" {
  screen = after("LJ5m")
  expect screen.shows("░░░░01")
    and screen.shows("Opens 1 gap 3.25 m²")
    and screen.shows("Largest gap 3.25 m²")
  expect not after("LJ5mm").shows("░")
}

test "s marks old stems, and never young ones" {
  screen = after("2L9L1L3s")
  expect screen.shows("Marked 1 stem,")
    and screen.state.plot().marked.keys() == [Spot { x: 10, y: 0 }]
  expect after("2L1s").shows("Nothing to suggest")
}
