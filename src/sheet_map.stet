// Draws a plan as SVG for paper. Shapes tell everything apart, so it can be printed in grey.
import markup
import ./gaps { Gaps }
import ./ground { Spot, metres, squares_per_metre }
import ./lane { Direction, Lane }
import ./plan { Plan }
import ./plot { Plot }

// A larger plot is split over several pages, so that its numbers stay readable.
const max_page_metres = 30
const grid_step = 5 * squares_per_metre

// These are in the drawing's units.
const square = 20
const margin = 50

// Draws a part of the plot that's `columns` by `rows` squares, from `corner`.
data Page { corner: Spot, columns: Int, rows: Int, shapes: List<Html> = [] }

// Returns a drawing for each part of the plot that has a stem, some path or an obstacle, from the
// north-west.
pub fn drawings(harvest: Plan, opened: Gaps) -> List<Html> {
  map = harvest.plot
  var pages = Map<Spot, Page>()
  for spot in map.stems.keys() + map.path.keys() + map.obstacles.keys() {
    page = page_with(map, spot)
    pages[page.corner] = page
  }

  for spot in opened.squares { add(edit pages, map, [spot], filled_square(spot, "#ffe9a8")) }
  for spot in map.path { add(edit pages, map, [spot], filled_square(spot, "#a9b4bd")) }
  for spot in map.obstacles { add(edit pages, map, [spot], obstacle_shape(spot)) }
  for cut in harvest.cuts {
    add(edit pages, map, [cut.stump] + cut.squares(), lane_shape(cut))
  }

  for spot, _ in map.stems { add(edit pages, map, [spot], stem_shape(harvest, spot)) }
  pages.values().sorted_by(page => (page.corner.y, page.corner.x)).map(page => page.to_svg())
}

fn page_with(map: Plot, spot: Spot) -> Page {
  (columns, rows) = (page_span(map.width), page_span(map.depth))
  corner = Spot { x: spot.x.floor_div(columns) * columns, y: spot.y.floor_div(rows) * rows }
  Page {
    corner,
    columns: min(columns, map.columns() - corner.x),
    rows: min(rows, map.rows() - corner.y),
  }
}

// Shares a side of the plot evenly among the fewest pages. The result is in squares.
fn page_span(side_metres: Int) -> Int {
  side_metres.ceil_div(side_metres.ceil_div(max_page_metres)) * squares_per_metre
}

// Adds a shape to each page that has one of its squares.
fn add(edit pages: Map<Spot, Page>, map: Plot, squares: [Spot], shape: Html) {
  for corner in Set.of(squares.map(spot => page_with(map, spot).corner)) {
    if edit pages.get(corner) is some(page) { page.shapes.push(shape) }
  }
}

fn Page.to_svg(self) -> Html {
  (left, top) = (@corner.x * square - square / 2, @corner.y * square - square / 2)
  (width, height) = (@columns * square, @rows * square)
  var grid = List<Html>()
  for column in @corner.x..@corner.x + @columns {
    if column % grid_step != 0 { continue }
    x = column * square
    grid.push("<line x1='{x}' y1='{top}' x2='{x}' y2='{top + height}' stroke='#ddd'/>")
    grid.push(label(x, top - 16, 14, "{metres(column)} E"))
  }

  for row in @corner.y..@corner.y + @rows {
    if row % grid_step != 0 { continue }
    y = row * square
    grid.push("<line x1='{left}' y1='{y}' x2='{left + width}' y2='{y}' stroke='#ddd'/>")
    grid.push(label(left - 26, y, 14, "{metres(row)} S"))
  }

  """
    <svg xmlns='http://www.w3.org/2000/svg' font-family='sans-serif' viewBox='{left - margin} {top - margin} {width + 2 * margin} {height + 2 * margin}'>
    <rect x='{left}' y='{top}' width='{width}' height='{height}' fill='none' stroke='#000'/>
    {grid}{@shapes}
    </svg>
    """
}

// Centres the text on that point.
fn label(x: Int, y: Int, size: Int, text: Str) -> Html {
  "<text x='{x}' y='{y + size * 3 / 8}' font-size='{size}' text-anchor='middle'>{text}</text>"
}

fn filled_square(spot: Spot, color: Str) -> Html {
  (x, y) = (spot.x * square - square / 2, spot.y * square - square / 2)
  "<rect x='{x}' y='{y}' width='{square}' height='{square}' fill='{color}'/>"
}

// A frame leaves the path or the stem on its square in sight, and this one is heavy enough to show
// all round a number's ring.
fn obstacle_shape(spot: Spot) -> Html {
  (x, y) = (spot.x * square - square / 2, spot.y * square - square / 2)
  "<rect x='{x}' y='{y}' width='{square}' height='{square}' fill='none' stroke='#000' stroke-width='4'/>"
}

// A thin line as long as the stem.
fn lane_shape(cut: Lane) -> Html {
  (x, y) = (cut.stump.x * square, cut.stump.y * square)
  tip_x = x + cut.length * square * cut.direction.east / lane.unit
  tip_y = y + cut.length * square * cut.direction.south / lane.unit
  "<line x1='{x}' y1='{y}' x2='{tip_x}' y2='{tip_y}' stroke='#d08c72' stroke-width='1.5'/>"
}

// A cut's number and its arrow are one shape, so that they're never apart. A ring and its arrowhead
// need the ground within a metre, where no other cut may stand.
fn cut_shape(harvest: Plan, at: Size) -> Html {
  (cut, number) = (harvest.cuts[at], "{at + 1}")
  (x, y) = (cut.stump.x * square, cut.stump.y * square)
  is_crowded = gaps.crown(cut.stump).any(near => near != cut.stump and harvest.positions.has(near))
  if is_crowded { boxed(x, y, number, cut.direction) } else { ringed(x, y, number, cut.direction) }
}

fn ringed(x: Int, y: Int, number: Str, direction: Direction) -> Html {
  ring: Html = "<circle cx='{x}' cy='{y}' r='11' fill='#fff' stroke='#000' stroke-width='1.5'/>"
  head = arrow(F64(x), F64(y), direction, [(24.0, 0.0), (11.5, 5.0), (11.5, -5.0)])
  "{ring}{label(x, y, min(15, 34 / number.size), number)}{head}"
}

// All of this stays inside the cut's own square. One digit has its arrow beside it. More have it
// below them, and are fitted to the box, since fonts differ in width.
fn boxed(x: Int, y: Int, number: Str, direction: Direction) -> Html {
  (left, top) = ((F64(x) - 9.5).to_fixed(1), (F64(y) - 9.5).to_fixed(1))
  box: Html = "<rect x='{left}' y='{top}' width='19' height='19' rx='4' fill='#fff' stroke='#555' stroke-width='0.6'/>"
  if number.size == 1 {
    return "{box}{label(x - 4, y, 15, number)}{small_arrow(F64(x) + 4.6, F64(y), 4.0, 7.0, direction)}"
  }

  (size, width) = (min(12, 34 / number.size), min(7 * number.size, 17))
  digits: Html = "<text x='{x}' y='{y}' font-size='{size}' text-anchor='middle' textLength='{width}' lengthAdjust='spacingAndGlyphs'>{number}</text>"
  "{box}{digits}{small_arrow(F64(x), F64(y) + 4.8, 7.0, 4.0, direction)}"
}

// An arrow through that point, as long as fits in the room to each side of it and above and below.
fn small_arrow(x: F64, y: F64, sideways: F64, upward: F64, direction: Direction) -> Html {
  (east, south) = step_of(direction)
  reach = 1.0 / (east / sideways).hypot(south / upward)
  neck = reach - 4.8
  side = [(neck, 3.0), (neck, 0.9), (-reach, 0.9)]
  other_side = side.reversed().map(((ahead, aside)) => (ahead, -aside))
  arrow(x, y, direction, [(reach, 0.0)] + side + other_side)
}

// Each corner is given by how far it is ahead of that point, and to its right.
fn arrow(x: F64, y: F64, direction: Direction, corners: [(F64, F64)]) -> Html {
  (east, south) = step_of(direction)
  points = corners.map(((ahead, aside)) => {
    (corner_x, corner_y) = (x + ahead * east - aside * south, y + ahead * south + aside * east)
    "{corner_x.to_fixed(1)},{corner_y.to_fixed(1)}"
  })

  "<polygon points='{points.join(" ")}' fill='#b4431e'/>"
}

fn step_of(direction: Direction) -> (F64, F64) {
  (F64(direction.east) / F64(lane.unit), F64(direction.south) / F64(lane.unit))
}

fn stem_shape(harvest: Plan, spot: Spot) -> Html {
  if harvest.positions.get(spot) is some(at) { return cut_shape(harvest, at) }
  (x, y) = (spot.x * square, spot.y * square)
  if harvest.is_blocked(spot) {
    cross = "M{x - 7} {y - 7}l14 14m0 -14l-14 14"
    return "<path d='{cross}' stroke='#c00' stroke-width='3'/>"
  }

  stem = harvest.plot.stems[spot]
  radius = min(3 + stem.thickness / 30, 8)
  fill = if harvest.plot.is_old_enough(stem) { "#2c6b2f" } else { "#fff" }
  "<circle cx='{x}' cy='{y}' r='{radius}' fill='{fill}' stroke='#2c6b2f' stroke-width='1.5'/>"
}
