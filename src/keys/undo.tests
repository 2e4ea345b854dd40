// Undo and redo. drawing.tests has what they do while drawing.
import ../ground { Spot }
import ../groves { Sketch }
import ../plan { Plan }
import ../plot { Stem }
import ../screens { Screen, after }

test "u undoes a change and goes to its place, and r redoes it" {
  expect after("4LxxJu").shows("Standing 0") and after("4LxxJu").state.cursor == Spot { x: 0, y: 0 }
  expect after("4l5uur").shows("Standing 1") and after("4l5uurr").shows("Standing 2")
  expect after("4u5r").shows("nothing to redo") and after("u").shows("nothing to undo")
  expect after("5mnyu").shows("Plan for 2027") and after("5mnyu").shows("To cut 1")
}

// Maps a stem of 120 mm, and then one of 12 mm beside it by mistake.
const mistyped = "\r2022\r120\rl\r2021\r12\r"

test "undoing a mistyped stem takes back its year and thickness, and redo brings them again" {
  expect after("{mistyped}u5").shows("2022, age 5, 120 mm")
  expect after("{mistyped}u\r").shows("Year it came up 2022")
  expect after("{mistyped}u\r").shows("Thickness in mm 120")
  expect after("{mistyped}url5").shows("2022, age 5, 12 mm")
}

test "undoing a correction takes back its thickness, but erasing a stem doesn't" {
  expect after("\r2022\r120\r\r\r12\rul5").shows("2022, age 5, 120 mm")
  expect after("{mistyped}x5").shows("2022, age 5, 12 mm")
}

test "keeping a stem as it is isn't a change to undo, though the next stem starts from it" {
  kept = "{mistyped}h\r\r\r"
  expect after("{kept}ll5").shows("2022, age 5, 120 mm")
  expect after("{kept}u").state.plot().stems.values() == [Stem { year: 2022, thickness: 120 }]
}

test "the last hundred changes can be undone" {
  expect after("7" + "45".repeat(50) + "u".repeat(101)).shows("age 7")
}

test "whatever keys are pressed, undoing them all gives the map back" (
  sketch: Sketch,
  choices: List<u8>,
) {
  var screen = Screen.new(sketch.to_plot())
  keys = "hjklLJ0359xdommasc+-egvnybur\t\r\x1b".char_list()
  for choice in choices.first_items(60) {
    screen.press("{keys[choice % keys.size]}")
    if screen.state.is_plan_behind() { screen.wait(1s) }
    map = screen.state.plot()
    expect map.contains(screen.state.cursor) and screen.state.plan().cuts == Plan.new(map).cuts
  }

  for _ in choices.first_items(60) { screen.state.undo() }
  expect screen.state.plot() == sketch.to_plot()
}
