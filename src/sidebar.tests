import ./clear_ground { open_edges }
import ./groves { Sketch, drawn }
import ./plot { Stem }
import ./printouts { listed_cuts, printed }
import ./screens { go_to }

// The sidebar's lines, without borders or padding, and the one that's highlighted.
data Sidebar { lines: List<Text>, highlighted: Text }

fn squeezed(line: Str) -> Text { line.replace("│", " ").words().list().join(" ") }

// At this height, there's room for five cuts.
fn sidebar_of(state: App) -> Sidebar {
  var session = ui.Session.new((30, 23))
  frame = session.render((edit provider) => with ui.View = edit provider {
    ui.row(height: :fill, () => show(state))
  })

  Sidebar {
    lines: frame.text().lines().map(line => squeezed(line)),
    highlighted: squeezed(ui.highlighted_text(frame)),
  }
}

fn Sidebar.order(self) -> List<Text> {
  title = @lines.find_where(line => line.contains("Cutting order")) else panic("it has no order")
  @lines[title + 1..@lines.size - 1].filter(line => not line.is_empty())
}

// A line has 28 columns. A place that wouldn't fit is written without its units.
fn line_for(number: Str, direction: Str, place: Str) -> Text {
  if max(number.size, 3) + 5 + place.size <= 28 { return "{number} {direction} {place}" }
  "{number} {direction} {place.replace(" m E,", "E").replace(" m S", "S")}"
}

// Puts the cursor on every `stride`th cut, counting back from the last.
fn expect_order_as_printed(map: Plot, stride: Int) {
  rows = listed_cuts(printed(map))
  listed = rows.map(row => line_for(row.number, row.falls, row.place))
  var state = App.new(map)
  for skipped in 0..rows.size by stride {
    at = rows.size - 1 - skipped
    go_to(edit state, copy state.plan().cuts[at].stump)
    (shown, row) = (sidebar_of(state), rows[at])
    expect shown.highlighted == listed[at]
    expect shown.lines.has("Cut {row.number}: falls {row.falls}, {row.lane.cut(',').0}")

    first = listed.find(shown.order()[0]) else panic("the sheet has no such cut")
    expect shown.order() == listed[first..first + min(5, listed.size)]
  }
}

test "the order has the printed list's numbers, directions and places" (sketch: Sketch) {
  expect_order_as_printed(sketch.to_plot(), stride: 7)
}

// The stems are in the south-east corner, where places take longest to write.
fn grove_of(stems: Int, side: plot.Metres) -> Plot {
  var map = Plot.new(2027, side, side)
  for index in 0..stems {
    spot = Spot { x: map.columns() - 1 - index % 40 * 2, y: map.rows() - 1 - index / 40 * 2 }
    map.put_stem(spot, Stem { year: 2020, thickness: 396 })
    map.mark(spot)
  }

  map.set_clear_ground(open_edges)
  map
}

test "a long order keeps the printed numbers as it scrolls" {
  expect_order_as_printed(grove_of(120, 50), stride: 1)
}

test "an order with long numbers and places keeps the printed numbers as it scrolls" {
  expect_order_as_printed(grove_of(1010, each(200, 10_000)), stride: 31)
}

test "the sidebar counts the stems, the cuts and the gaps" {
  var map = Plan.new(drawn("Xy........o.o.........o.......X.\n=..............................."))
    .next_year(:planned)
  for x in [0, 12, 22] { map.mark(Spot { x, y: 0 }) }
  lines = sidebar_of(App.new(map)).lines
  expect lines[0].contains("6 stems mapped") and lines[1..3] == ["Standing 5", "Harvested so far 1"]
  expect lines[5..10]
    == ["Old enough 4", "To cut 2", "Marked but blocked 1", "Opens 2 gaps 3 m²", "Largest gap 2 m²"]
}

test "the sidebar says whether the stem under the cursor may be cut" {
  var state = App.new(drawn("oy=.\n...."))
  for x, verdict in ["Old enough to cut", "Too young to cut", "Hauling path", "Open ground"] {
    go_to(edit state, Spot { x, y: 0 })
    expect sidebar_of(state).lines.has(verdict)
  }
}

test "the sidebar names an obstacle, and all that shares its square" {
  (picture, expected) = each(
    ("..\n..", ""),
    ("=.\n..", "Hauling path"),
    ("y.\n..", "2026, age 1, 1 mm Too young to cut"),
    ("X.......\n........", "2020, age 7, 1 mm Cut 1: falls E, 3.5 m"),
    ("X.y.....\n........", "2020, age 7, 1 mm Blocked. Its best lane, E, has 1 stem in it."),
    ("X.#.....\n........", "2020, age 7, 1 mm Blocked. Obstacles or edges leave it no room."),
  )
  var map = drawn(picture)
  map.put_obstacle(Spot { x: 0, y: 0 })
  lines = sidebar_of(App.new(map)).lines
  title =
    lines.find_where(line => line.contains("╭ 0 m E, 0 m S")) else panic("it has no such panel")
  expect squeezed(lines[title + 1..].join(" ").cut_text("╰").0) == squeezed("Obstacle {expected}")
}
