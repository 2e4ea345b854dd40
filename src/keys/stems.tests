// Mapping, correcting and erasing stems.
import json
import ../ground { Spot }
import ../plot { Plot, Stem }
import ../screens { Screen, after, go_to }

test "a digit maps a stem of that age, and x erases it" {
  screen = after("l4")
  expect screen.state.plot().stems[Spot { x: 1, y: 0 }] == Stem { year: 2023, thickness: 50 }
  expect screen.shows("· o4") and screen.shows("2023, age 4, 50 mm") and screen.shows("Standing 1")
  expect after("4l5x").shows("Standing 1")
}

test "Enter asks for a stem's year and thickness, and the next stem starts from them" {
  expect after("\r2021\r85\r").shows("2021, age 6, 85 mm")
  expect after("\r2021\r85\rl\r\r30\r").shows("2021, age 6, 30 mm")
  expect after("\r2021\r85\rl2").shows("O6O2")
}

test "a stem is corrected one field at a time" {
  expect after("\r2021\r85\rl\r2025\r20\rh\r2022\r\r").shows("2022, age 5, 85 mm")
}

test "the form shows what Enter would keep, which is never a stem that was refused" {
  screen = after("\r2021\r85\rl\r2030\r20\r\x1b\r")
  expect screen.shows("Year it came up 2021") and screen.shows("Thickness in mm 85")
}

test "a mistake keeps the form open, and Esc leaves the map as it was" {
  var screen = after("\r2030\r\r")
  expect screen.shows("later year than the plan") and screen.shows("Year it came up 2030")
  screen.press("\x1b")
  expect screen.state.dialog is :closed and screen.shows("Standing 0")
  expect after("\r\rq\r").shows("whole millimetres")
}

test "of two bad fields in a stem's box, one gets a warning, and the box stays open" {
  (year, thickness, warning) = each(
    ("24", "0", "Give the year in full, such as 2024."),
    ("24", "x", "Give the thickness in whole millimetres, from 1 to 400."),
    ("2030", "0", "Give the thickness in whole millimetres, from 1 to 400."),
  )
  screen = after("\r{year}\r{thickness}\r")
  expect screen.state.notice == :warning(warning) and screen.state.dialog is :stem(_)
}

test "no stem is mapped on the path, by a digit or by the box, which stays open" {
  warning = "That's on the hauling path. Erase it first, with x."
  var screen = after("dd5")
  expect screen.shows(warning)
  screen.press("\r\r\r")
  expect screen.shows(warning) and screen.state.dialog is :stem(_)
  expect screen.state.plot().stems.is_empty()
}

// An edit to the stem in one of the first eight squares, or a harvest of it.
type Chore = maps(plot.Millimetres) | erases | harvests

fn Chore.keys(self) -> Text {
  match self {
    :maps(thickness) => "\r2020\r{thickness}\r"
    :erases => "x"
    :harvests => "mny"
  }
}

// `standing` has each stem's square and thickness, in the order that they were first mapped.
test "after any work and a restart, a new stem is as thick as the last one that still stands" (
  chores: List<(u8, Chore)>,
) {
  var screen = after("e"), standing = List<(Int, plot.Millimetres)>()
  for (place, chore) in chores.first_items(20) {
    x: Int = place % 8
    go_to(edit screen.state, Spot { x, y: 0 })
    screen.press(chore.keys())
    if chore is not :maps(_) { standing.retain(each => each.0 != x) }
    if chore is :maps(thickness) {
      if edit standing.first_where(each => each.0 == x) is some(corrected) {
        corrected.1 = thickness
      } else {
        standing.push((x, thickness))
      }
    }

    var reopened = Screen.new(json.decode<Plot>(json.encode(screen.state.plot())))
    reopened.press("j4")
    expect reopened.state.plot().stems[Spot { x: 0, y: 1 }].thickness
      == (standing.last().map(each => each.1) else 50)
  }
}
