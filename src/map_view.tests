import ./groves { Sketch, drawn }
import ./screens { go_to }

// Draws on a screen that has room for that many squares.
fn frame_of(state: App, columns: Int, rows: Int) -> Frame {
  var frame = Frame.new((columns * 2, rows))
  draw(edit frame, state)
  frame
}

// Reads the frame back, two columns to a square.
fn cells_of(frame: Frame) -> Map<Spot, Cell> {
  var cells = Map<Spot, Cell>()
  for y, runs in frame.runs() {
    var column = 0
    for run in runs {
      for char in run.text.chars {
        edit cell =
          cells.get_or_insert(Spot { x: column / 2, y }, Cell { text: "", style: run.style })
        cell.text.push_char(char)
        column += 1
      }
    }
  }

  cells
}

fn text_at(cells: Map<Spot, Cell>, spot: Spot) -> Text {
  (cells.get(spot)?.text else "").pad_end(2)
}

// What the help says that a square looks like, with `lanes` from the lowest to the topmost.
fn plain_text(state: App, lanes: [Lane], spot: Spot) -> Text {
  map = state.plot()
  if state.plan().cuts.find_where(cut => cut.stump == spot) is some(at) {
    return if at < 99 { "{at + 1}".pad_start(2, '0') } else { "##" }
  }

  if map.marked.has(spot) { return "!!" }
  if map.stems.get(spot) is some(stem) {
    mark = if stem.thickness < 40 { "•" } else if stem.thickness < 80 { "o" } else { "O" }
    return if map.year - stem.year > 9 { "{mark}+" } else { "{mark}{map.year - stem.year}" }
  }

  if map.obstacles.has(spot) { return "XX" }
  if lanes.last_where(way => way.squares().has(spot)) is some(top) {
    return top.direction.arrow + if map.path.has(spot) { "=" } else { " " }
  }

  if map.path.has(spot) { return "==" }
  if state.outlook().gaps.squares.has(spot) { return "░░" }
  if spot.x % 2 == 0 and spot.y % 2 == 0 { "· " } else { "  " }
}

test "every square shows what's there" (sketch: Sketch, tabs: u8, shows_all_lanes: Bool) {
  var state = App.new(sketch.to_plot())
  for _ in 0..tabs { state.visit_marked(1) }
  state.shows_all_lanes = shows_all_lanes
  (map, cuts) = (state.plot(), state.plan().cuts)
  var lanes = cuts.filter(_ => shows_all_lanes) + cuts.filter(cut => cut.stump == state.cursor)
  if state.plan().best_lane(state.cursor) is some(best) { lanes.push(best.lane) }

  cells = cells_of(frame_of(state, 20, 20))
  expect cells.all(
    (spot, cell) => map.contains(spot) and cell.style.reverse == (spot == state.cursor)
  )
  for y in 0..map.rows() {
    for x in 0..map.columns() {
      expect text_at(cells, Spot { x, y }) == plain_text(state, lanes, Spot { x, y })
    }
  }
}

test "a small screen shows the part of the map that's around the cursor" (
  sketch: Sketch,
  place: (u8, u8),
  size: (u8, u8),
) {
  var state = App.new(sketch.to_plot())
  go_to(edit state, Spot { x: place.0 % 16, y: place.1 % 12 })
  state.shows_all_lanes = true
  (columns, rows) = (1 + size.0 % 16, 1 + size.1 % 12)
  (whole, part) = (cells_of(frame_of(state, 16, 12)), cells_of(frame_of(state, columns, rows)))
  [cursor] = part.keys().filter(spot => part[spot].style.reverse) else panic("one cursor is shown")
  corner = state.cursor.moved(-cursor.x, -cursor.y)
  expect state.plot().contains(corner)
    and state.plot().contains(corner.moved(columns - 1, rows - 1))
  for y in 0..rows {
    for x in 0..columns {
      expect text_at(part, Spot { x, y }) == text_at(whole, corner.moved(x, y))
    }
  }
}

test "a lane's arrows lead from the stump toward the path" {
  (east, south, arrow) = each(
    (0, -1, "↑ "),
    (1, -1, "↗ "),
    (1, 0, "→ "),
    (1, 1, "↘ "),
    (0, 1, "↓ "),
    (-1, 1, "↙ "),
    (-1, 0, "← "),
    (-1, -1, "↖ "),
  )
  var map = Plot.new(2027, 11, 11)
  stump = Spot { x: 10, y: 10 }
  map.put_stem(stump, Stem { year: 2020, thickness: 1 })
  map.mark(stump)
  map.lay_path(stump.moved(9 * east, 9 * south))
  var state = App.new(map)
  go_to(edit state, stump)
  cells = cells_of(frame_of(state, 22, 22))
  for step in 1..=4 {
    expect cells[stump.moved(step * east, step * south)].text == arrow
  }
}

test "a young stem is green, an old one is yellow, and one that's in the way is red" {
  cells = cells_of(frame_of(App.new(drawn("X..y....o...\n.y..........")), 12, 2))
  expect cells[Spot { x: 1, y: 1 }].style.color == :green
  expect cells[Spot { x: 8, y: 0 }].style.color == :yellow
  expect cells[Spot { x: 3, y: 0 }].style.color == :red
}

test "among all the lanes, the one from the cursor is bold" {
  var state = App.new(drawn("X.........X.........\n...................="))
  state.shows_all_lanes = true
  cells = cells_of(frame_of(state, 20, 2))
  expect cells[Spot { x: 1, y: 0 }].style.bold and not cells[Spot { x: 11, y: 0 }].style.bold
}

test "away from the edges, the cursor is in the middle of the screen" {
  var state = App.new(Plot.new(2027, 30, 20))
  go_to(edit state, Spot { x: 30, y: 20 })
  cells = cells_of(frame_of(state, 9, 5))
  expect cells[Spot { x: 4, y: 2 }].style.reverse
}

expect [39, 40, 79, 80].map(thickness => thickness_mark(thickness)) == ["•", "o", "o", "O"]
expect [99, 100].map(number => cut_cell(number).text) == ["99", "##"]
