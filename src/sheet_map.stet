// Draws a plan as SVG for paper. Shapes tell everything apart, so it can be printed in grey.
import markup
import ./gaps { Gaps }
import ./ground { Spot, metres, squares_per_metre }
import ./lane { Lane }
import ./plan { Plan }
import ./plot { Plot }

// A larger plot is split over several pages, so that its numbers stay readable.
const max_page_metres = 30
const grid_step = 5 * squares_per_metre

// These are in the drawing's units.
const square = 20
const margin = 50

// Draws a part of the plot that's `columns` by `rows` squares, from `corner`.
data Page { corner: Spot, columns: Int, rows: Int, shapes: List<Html> = [] }

// Returns a drawing for each part of the plot that has a stem, some path or an obstacle, from the
// north-west.
pub fn drawings(harvest: Plan, opened: Gaps) -> List<Html> {
  map = harvest.plot
  var pages = Map<Spot, Page>()
  for spot in map.stems.keys() + map.path.keys() + map.obstacles.keys() {
    page = page_with(map, spot)
    pages[page.corner] = page
  }

  for spot in opened.squares { add(edit pages, map, [spot], filled_square(spot, "#ffe9a8")) }
  for spot in map.path { add(edit pages, map, [spot], filled_square(spot, "#a9b4bd")) }
  for spot in map.obstacles { add(edit pages, map, [spot], obstacle_shape(spot)) }
  for cut in harvest.cuts {
    add(edit pages, map, [cut.stump] + cut.squares(), lane_shape(cut))
  }

  for spot, _ in map.stems { add(edit pages, map, [spot], stem_shape(harvest, spot)) }
  pages.values().sorted_by(page => (page.corner.y, page.corner.x)).map(page => page.to_svg())
}

fn page_with(map: Plot, spot: Spot) -> Page {
  (columns, rows) = (page_span(map.width), page_span(map.depth))
  corner = Spot { x: spot.x.floor_div(columns) * columns, y: spot.y.floor_div(rows) * rows }
  Page {
    corner,
    columns: min(columns, map.columns() - corner.x),
    rows: min(rows, map.rows() - corner.y),
  }
}

// Shares a side of the plot evenly among the fewest pages. The result is in squares.
fn page_span(side_metres: Int) -> Int {
  side_metres.ceil_div(side_metres.ceil_div(max_page_metres)) * squares_per_metre
}

// Adds a shape to each page that has one of its squares.
fn add(edit pages: Map<Spot, Page>, map: Plot, squares: [Spot], shape: Html) {
  for corner in Set.of(squares.map(spot => page_with(map, spot).corner)) {
    if edit pages.get(corner) is some(page) { page.shapes.push(shape) }
  }
}

fn Page.to_svg(self) -> Html {
  (left, top) = (@corner.x * square - square / 2, @corner.y * square - square / 2)
  (width, height) = (@columns * square, @rows * square)
  var grid = List<Html>()
  for column in @corner.x..@corner.x + @columns {
    if column % grid_step != 0 { continue }
    x = column * square
    grid.push("<line x1='{x}' y1='{top}' x2='{x}' y2='{top + height}' stroke='#ddd'/>")
    grid.push(label(x, top - 16, 14, "{metres(column)} E"))
  }

  for row in @corner.y..@corner.y + @rows {
    if row % grid_step != 0 { continue }
    y = row * square
    grid.push("<line x1='{left}' y1='{y}' x2='{left + width}' y2='{y}' stroke='#ddd'/>")
    grid.push(label(left - 26, y, 14, "{metres(row)} S"))
  }

  """
    <svg xmlns='http://www.w3.org/2000/svg' font-family='sans-serif' viewBox='{left - margin} {top - margin} {width + 2 * margin} {height + 2 * margin}'>
    <rect x='{left}' y='{top}' width='{width}' height='{height}' fill='none' stroke='#000'/>
    {grid}{@shapes}
    </svg>
    """
}

// Centres the text on that point.
fn label(x: Int, y: Int, size: Int, text: Str) -> Html {
  "<text x='{x}' y='{y + size * 3 / 8}' font-size='{size}' text-anchor='middle'>{text}</text>"
}

fn filled_square(spot: Spot, color: Str) -> Html {
  (x, y) = (spot.x * square - square / 2, spot.y * square - square / 2)
  "<rect x='{x}' y='{y}' width='{square}' height='{square}' fill='{color}'/>"
}

// A frame leaves the path or the stem on its square in sight, and this one is heavy enough to show
// all round a number's ring.
fn obstacle_shape(spot: Spot) -> Html {
  (x, y) = (spot.x * square - square / 2, spot.y * square - square / 2)
  "<rect x='{x}' y='{y}' width='{square}' height='{square}' fill='none' stroke='#000' stroke-width='4'/>"
}

// A thin line as long as the stem, with an arrow near the stump, where it's easy to match to its
// number.
fn lane_shape(cut: Lane) -> Html {
  (x, y) = lane_point(cut, 0, 0)
  (tip_x, tip_y) = lane_point(cut, cut.length * square, 0)
  head = [lane_point(cut, 36, 0), lane_point(cut, 20, 6), lane_point(cut, 20, -6)]
  points = head.map(point => "{point.0},{point.1}").join(" ")
  "<line x1='{x}' y1='{y}' x2='{tip_x}' y2='{tip_y}' stroke='#d08c72' stroke-width='1.5'/><polygon points='{points}' fill='#b4431e'/>"
}

fn lane_point(cut: Lane, ahead: Int, aside: Int) -> (Int, Int) {
  (east, south) = (cut.direction.east, cut.direction.south)
  (
    cut.stump.x * square + (ahead * east - aside * south) / lane.unit,
    cut.stump.y * square + (ahead * south + aside * east) / lane.unit,
  )
}

fn stem_shape(harvest: Plan, spot: Spot) -> Html {
  (x, y) = (spot.x * square, spot.y * square)
  if harvest.positions.get(spot) is some(at) {
    number = "{at + 1}"
    digits = label(x, y, min(15, 34 / number.size), number)
    return "<circle cx='{x}' cy='{y}' r='11' fill='#fff' stroke='#000' stroke-width='1.5'/>{digits}"
  }

  if harvest.is_blocked(spot) {
    cross = "M{x - 7} {y - 7}l14 14m0 -14l-14 14"
    return "<path d='{cross}' stroke='#c00' stroke-width='3'/>"
  }

  stem = harvest.plot.stems[spot]
  radius = min(3 + stem.thickness / 30, 8)
  fill = if harvest.plot.is_old_enough(stem) { "#2c6b2f" } else { "#fff" }
  "<circle cx='{x}' cy='{y}' r='{radius}' fill='{fill}' stroke='#2c6b2f' stroke-width='1.5'/>"
}
