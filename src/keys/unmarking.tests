// The warning that the cuts have new numbers.
import ../ground { Spot }
import ../groves { Sketch }
import ../plot { Plot }
import ../printouts { listed_cuts, printed }
import ../screens { Screen, after, go_to, strip }

// Cuts 1 to 5 are at 8, 6, 4, 2 and 0 m E, all at 5 m S.
const five_cuts = "J5mllll5mllll5mllll5mllll5mllll"

fn Screen.warns_of_numbers(self, place: Str) -> Bool {
  @shows("Unmarked {place}. The numbers have changed, so go by places.")
}

test "unmarking a cut that I skipped says that the numbers have changed, and to go by places" {
  var screen = after("{five_cuts}p\t\tm")
  expect screen.warns_of_numbers("6 m E, 5 m S")
  screen.press("hhhhhhhh ")
  expect screen.warns_of_numbers("2 m E, 5 m S")
  screen.press("ny")
  expect screen.state.plot().stems.keys() == [Spot { x: 4, y: 10 }, Spot { x: 12, y: 10 }]
}

test "unmarking the last cut says nothing, and unmarking one that others wait for warns" {
  screen = after("{five_cuts}HHm")
  expect screen.shows("To cut 4") and screen.state.notice is :quiet
  expect after("5ml5l5hhallm", on: strip).shows("Marked but blocked 2")
  expect after("5ml5l5hhallm", on: strip).warns_of_numbers("1 m E, 0 m S")
}

test "erasing a cut renumbers the rest without a message" {
  screen = after("{five_cuts}\t\tx")
  expect screen.state.plan().cuts.map(cut => cut.stump.describe())
    == ["8 m E, 5 m S", "4 m E, 5 m S", "2 m E, 5 m S", "0 m E, 5 m S"]
  expect screen.state.notice is :quiet
}

test "the warning of new numbers fits on one line, even for the longest place" {
  var screen = Screen.new(Plot.new(2027, 10_000, 10_000))
  go_to(edit screen.state, Spot { x: 19_999, y: 19_999 })
  screen.press("kddj5mH5mLm")
  expect screen.text.lines().last()?.trim()
    == "Unmarked 9999.5 m E, 9999.5 m S. The numbers have changed, so go by places."
}

// The number and the place in each row of the printed list.
fn printed_numbers(map: Plot) -> List<(Text, Text)> {
  listed_cuts(printed(map)).map(row => (row.number, row.place))
}

test "whichever stem I unmark, I'm warned just when another number on my sheet has gone wrong" (
  sketch: Sketch,
  stops: List<u8>,
) {
  var screen = Screen.new(sketch.to_plot())
  for stop in stops.first_items(3) {
    marked = screen.state.plot().marked.keys()
    if marked.is_empty() { return }
    (spot, on_paper) = (marked[stop % marked.size], printed_numbers(screen.state.plot()))
    key = if stop < 128 { "m" } else { " " }
    go_to(edit screen.state, spot)
    screen.press(key)
    now = printed_numbers(screen.state.plot())
    if on_paper.all(((number, place)) => place == spot.describe() or now.has((number, place))) {
      expect screen.state.notice is :quiet
    } else {
      expect screen.warns_of_numbers(spot.describe())
    }

    // Putting a mark on says nothing, whatever that does to the numbers.
    screen.press(key)
    expect screen.state.notice is :quiet
    screen.press("u")
  }
}
