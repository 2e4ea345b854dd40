// Draws the plot from above, with north at the top. A square is two columns wide, so that it looks
// square.
import extra/tui { Frame, Style }
import ./app { App }
import ./draft { Scene }
import ./ground { Spot, squares_per_metre }
import ./lane { Lane }
import ./plot { Millimetres, Plot, Stem }

data Cell { text: Text, style: Style }

const young_style = Style { color: :green }
const mature_style = Style { color: :yellow }
const cut_style = Style { color: :black, background: :yellow, underline: true }
const blocked_style = Style { color: :white, background: :red, bold: true }
const path_style = Style { color: :cyan }
const obstacle_style = Style { color: :blue, bold: true }
const gap_style = Style { color: :yellow, dim: true }
const ground_style = Style { dim: true }
const lane_style = Style { color: :magenta }
const chosen_lane_style = Style { color: :magenta, bold: true }
const in_the_way_style = Style { color: :red, bold: true, underline: true }

pub fn draw(edit frame: Frame, state: App) {
  scene = state.draft.for_screen()
  map = scene.map
  columns = min(frame.columns / 2, map.columns())
  rows = min(frame.rows, map.rows())
  corner = Spot {
    x: first_shown(state.cursor.x, columns, map.columns()),
    y: first_shown(state.cursor.y, rows, map.rows()),
  }

  lanes = lane_cells(scene, state.cursor, state.shows_all_lanes, max(columns, rows))
  for row in 0..rows {
    for column in 0..columns {
      spot = corner.moved(column, row)
      cell = lanes.get(spot) else cell_at(scene, spot)
      frame.put(column * 2, row, cell.text, Style { ..cell.style, reverse: spot == state.cursor })
    }
  }
}

// Scrolls to keep the cursor in the middle, until an edge of the plot comes into sight.
fn first_shown(cursor: Int, shown: Int, total: Int) -> Int {
  (cursor - shown / 2).clamp(0, total - shown)
}

// The cells that lanes change. The lane of the stem under the cursor goes on top. `sight` is how
// many squares from the cursor the screen can reach.
fn lane_cells(scene: Scene, cursor: Spot, shows_all_lanes: Bool, sight: Int) -> Map<Spot, Cell> {
  (map, last_plan) = (scene.map, scene.last_plan)
  var cells = Map<Spot, Cell>()
  if shows_all_lanes {
    for cut in last_plan.cuts {
      distance = max((cut.stump.x - cursor.x).abs(), (cut.stump.y - cursor.y).abs())
      if distance <= sight + cut.length { add_lane(edit cells, map, cut, lane_style) }
    }
  }

  if last_plan.positions.get(cursor) is some(at) {
    add_lane(edit cells, map, last_plan.cuts[at], chosen_lane_style)
  } else if not scene.is_plan_behind and last_plan.best_lane(cursor) is some(best) {
    // `a` marks the stems in this lane, so one that may be out of date isn't shown.
    add_lane(edit cells, map, best.lane, Style { color: :red })
    for spot in best.stems {
      cells[spot] = Cell { ..cell_at(scene, spot), style: in_the_way_style }
    }
  }

  cells
}

fn add_lane(edit cells: Map<Spot, Cell>, map: Plot, cut: Lane, style: Style) {
  for spot in cut.squares() {
    // An obstacle can be in a lane if it was drawn since the plan was made.
    if map.stems.has(spot) or map.obstacles.has(spot) { continue }
    cells[spot] = Cell {
      text: cut.direction.arrow + if map.path.has(spot) { "=" } else { " " },
      style,
    }
  }
}

fn cell_at(scene: Scene, spot: Spot) -> Cell {
  (map, last_plan) = (scene.map, scene.last_plan)
  if last_plan.positions.get(spot) is some(at) { return cut_cell(at + 1) }
  if last_plan.is_blocked(spot) { return Cell { text: "!!", style: blocked_style } }
  if map.stems.get(spot) is some(stem) { return stem_cell(map, stem) }
  if map.obstacles.has(spot) { return Cell { text: "XX", style: obstacle_style } }
  if map.path.has(spot) { return Cell { text: "==", style: path_style } }
  if scene.last_gaps.squares.has(spot) { return Cell { text: "░░", style: gap_style } }
  is_whole_metre = spot.x % squares_per_metre == 0 and spot.y % squares_per_metre == 0
  Cell { text: if is_whole_metre { "· " } else { "  " }, style: ground_style }
}

// A number that doesn't fit is left to the sidebar, since part of it would name another stem.
fn cut_cell(number: Int) -> Cell {
  Cell { text: if number <= 99 { number.zero_pad(2) } else { "##" }, style: cut_style }
}

fn stem_cell(map: Plot, stem: Stem) -> Cell {
  age = map.age(stem)
  digit = if age <= 9 { "{age}" } else { "+" }
  style = if map.is_old_enough(stem) { mature_style } else { young_style }
  Cell { text: "{thickness_mark(stem.thickness)}{digit}", style }
}

table thickness_mark(thickness: Millimetres) -> Str {
  1..=39  => "•"
  40..=79 => "o"
  else    => "O"
}
