// Draws the plot from above, with north at the top. A square is two columns wide, so that it looks
// square.
import extra/tui { Frame, Style }
import ./app { App }
import ./ground { Spot }
import ./plot { Plot, Stem }

data Cell { text: Text, style: Style }

const young_style = Style { color: :green }
const mature_style = Style { color: :yellow }
const marked_style = Style { color: :black, background: :yellow }
const path_style = Style { color: :cyan }
const ground_style = Style { dim: true }

pub fn draw(edit frame: Frame, state: App) {
  map = state.plot()
  columns = min(frame.columns / 2, map.columns())
  rows = min(frame.rows, map.rows())
  corner = Spot {
    x: first_shown(state.cursor.x, columns, map.columns()),
    y: first_shown(state.cursor.y, rows, map.rows()),
  }

  for row in 0..rows {
    for column in 0..columns {
      spot = corner.moved(column, row)
      cell = cell_at(map, spot)
      frame.put(column * 2, row, cell.text, Style { ..cell.style, reverse: spot == state.cursor })
    }
  }
}

// Scrolls to keep the cursor in the middle, until an edge of the plot comes into sight.
fn first_shown(cursor: Int, shown: Int, total: Int) -> Int {
  (cursor - shown / 2).clamp(0, total - shown)
}

fn cell_at(map: Plot, spot: Spot) -> Cell {
  if map.marked.has(spot) { return Cell { text: "><", style: marked_style } }
  if map.stems.get(spot) is some(stem) { return stem_cell(map, stem) }
  if map.path.has(spot) { return Cell { text: "▒▒", style: path_style } }
  is_whole_metre = spot.x % ground.squares_per_metre == 0 and spot.y % ground.squares_per_metre == 0
  Cell { text: if is_whole_metre { "· " } else { "  " }, style: ground_style }
}

fn stem_cell(map: Plot, stem: Stem) -> Cell {
  age = map.age(stem)
  digit = if age <= 9 { "{age}" } else { "+" }
  style = if map.is_old_enough(stem) { mature_style } else { young_style }
  Cell { text: "{thickness_mark(stem.thickness)}{digit}", style }
}

table thickness_mark(thickness: plot.Millimetres) -> Str {
  1..=39  => "•"
  40..=79 => "o"
  else    => "O"
}
