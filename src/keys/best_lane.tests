// Marking the stems in a blocked stem's best lane, with a.
import ../ground { Spot }
import ../groves { Sketch }
import ../lane { Direction, Lane }
import ../plan { Plan }
import ../plot { Plot }
import ../screens { Screen, after, go_to, long_strip, setting, strip }

// The columns of the marked stems, from the west.
fn Screen.marks(self) -> List<Int> { @state.plot().marked.map(spot => spot.x).sorted() }

// The columns of the cuts, in their order.
fn Screen.order(self) -> List<Int> { @state.plan().cuts.map(cut => cut.stump.x) }

// Presses a, which has to give this warning and leave the map as it was.
fn Screen.expect_a_to_warn(edit self, warning: Str) {
  (before, cursor) = (copy @state.plot(), @state.cursor)
  @press("a")
  expect @state.notice is :warning(_) and @shows(warning)
  expect @state.plot() == before and @state.cursor == cursor
}

test "a marks the stems in a blocked stem's lane, as one change" {
  var screen = after("5mll5ll5hhhh", on: strip)
  expect screen.shows("Its best lane, E,") and screen.shows("has 2 stems in it")
  screen.press("a")
  expect screen.shows("Marked 2 stems. This stem can now fall.")
  expect screen.order() == [4, 2, 0] and screen.falls() == ["E", "E", "E"]
  expect screen.state.cursor == Spot { x: 0, y: 0 }
  screen.press("u")
  expect screen.marks() == [0]
  screen.press("r")
  expect screen.order() == [4, 2, 0]
}

test "a keeps a mark that's in the lane already, and doesn't count it" {
  var screen = after("5mll5mll5hhhh", on: strip)
  expect screen.state.plan().is_blocked(Spot { x: 2, y: 0 })
  screen.press("a")
  expect screen.shows("Marked 1 stem. This stem can now fall.") and screen.shows("To cut 3")
}

test "a doesn't go on to the lane of a stem that it marks" {
  var screen = after("5mll5LLh5HHha", on: long_strip)
  expect screen.marks() == [0, 2] and screen.shows("Marked 1 stem. This stem is still blocked.")
  expect screen.shows("To cut 0") and screen.shows("Marked but blocked 2")
  screen.expect_a_to_warn("Every stem in this lane is marked already.")
  screen.press("lla")
  expect screen.order() == [21, 2, 0]
}

test "a warns if the stem has no best lane, and leaves nothing to undo" {
  var screen = after("5mL5m", on: strip)
  screen.expect_a_to_warn("This stem has no lane to clear.")
  screen.press("u")
  expect screen.marks() == [0]
}

test "a warns on open ground, on an unmarked stem and on a cut" {
  var screen = Screen.new(strip)
  for keys in ["", "5", "m"] {
    screen.press(keys)
    screen.expect_a_to_warn("There's no blocked stem here")
  }

  expect screen.shows("Cut 1: falls E")
}

test "a follows the best lane as the clear ground and the obstacles leave it" {
  var screen = after(setting(0, 0, 0, 5) + "LLll5hhhh5hh5llll5ma", on: long_strip)
  expect screen.marks() == [20, 22] and screen.falls() == ["E", "E"]
  screen.press("uLooH")
  expect screen.obstacles() == [(30, 0)]
  screen.press("a")
  expect screen.order() == [16, 18, 20] and screen.falls() == ["W", "W", "W"]
}

test "a leaves the stems that are below the cutting age, and says so" {
  var screen = after("5mll2ll3hhhha", on: strip)
  expect screen.marks() == [0, 4] and screen.order() == [4]
  expect screen.shows("Marked 1 stem, but not 1 below the cutting age. This stem is still blocked.")
  screen.expect_a_to_warn("Every unmarked stem in this lane is below the cutting age.")
  screen.press("-a")
  expect screen.shows("Marked 1 stem. This stem can now fall.") and screen.order() == [4, 2, 0]
}

test "all of a's report fits on the line, even for the longest lane when that's full of stems" {
  var screen = Screen.new(Plot.new(2027, 54, 1))
  screen.press("\r2020\r400\rm" + "l1l5".repeat(53) + "H".repeat(11) + "a")
  expect screen.shows(
    "Marked 53 stems, but not 53 below the cutting age. This stem is still blocked."
  )
}

// It takes the lane from the sidebar's words, and the outcome from a plan that's made afresh.
test "a marks just the old stems in the lane that's shown, and what it says is true" (
  sketch: Sketch,
  stops: List<u8>,
) {
  var screen = Screen.new(sketch.to_plot())
  for stop in stops.first_items(6) {
    blocked = screen.state.plan().blocked()
    if blocked.is_empty() { return }
    (before, stump) = (copy screen.state.plot(), blocked[stop % blocked.size])
    go_to(edit screen.state, stump)
    screen.press("")
    length = lane.length_for(before.stems[stump].thickness)
    unmarked = Direction.all
      .filter(direction => screen.shows("Its best lane, {direction.label},"))
      .flat_map(direction => Lane { stump, direction, length }.squares())
      .filter(spot => before.stems.has(spot) and not before.marked.has(spot))
    grown = unmarked.filter(spot => 2027 - before.stems[spot].year >= before.cutting_age)
    var expected = copy before
    for spot in grown { expected.mark(spot) }

    screen.press("a")
    expect screen.state.plot() == expected and screen.state.cursor == stump
    if grown.is_empty() {
      expect screen.state.notice is :warning(_)
      continue
    }

    falls = Plan.new(expected).cuts.any(cut => cut.stump == stump)
    young = unmarked.size - grown.size
    expect screen.shows("Marked {grown.size} stem")
    expect screen.shows("can now fall") == falls and screen.shows("is still blocked") == not falls
    expect screen.shows("but not {young} below") == (young > 0)
    screen.press("u")
    expect screen.state.plot() == before
    screen.press("r")
  }
}

test "an a that marks nothing doesn't lose what can be redone" {
  expect after("5mll5hhaullar", on: strip).marks() == [0, 2]
}

test "a does nothing under a box" {
  expect after("5mll5hh{each("?", "n", "g", "\r")}a", on: strip).marks() == [0]
}
