// Draws a plan as SVG for paper. Shapes tell everything apart, so it can be printed in grey.
import markup
import ./gaps { Gaps }
import ./ground { Spot, metres, squares_per_metre }
import ./lane { Direction, Lane }
import ./plan { Plan }
import ./plot { Plot }

// A larger plot is split over several pages, so that its numbers stay readable.
const max_page_metres = 30
const grid_step = 5 * squares_per_metre

// These, and all the sizes below, are in the drawing's units.
const square = 20
const margin = 50

// A number has to fit in a ring or a box, and a digit is about half as wide as its font's size.
const max_number_width = square - 3
const max_font_size = 15

// A ring is a little wider than its square. Its arrowhead starts on the ring's line, so that the
// two are joined. The head's own size doesn't follow from `square`.
const ring_radius = square / 2 + 1
const ring_line_width = 1.5
const ring_head_start = F64(ring_radius) + 0.5
const ring_head_length = 12.5
const ring_head_half_width = 5.0

// A box leaves a little white between it and the next.
const box_side = square - 1

// What's in a box is fitted by eye, so fit it again if `square` changes. The shifts are from the
// box's middle. An arrow's shift and its short reach have to add up to less than half of box_side.
const lone_digit_shift_west = 4
const arrow_shift_east = 4.6
const arrow_shift_south = 4.8
const arrow_short_reach = 4.0
const arrow_long_reach = 7.0
const stacked_font_size = 12
const stacked_digit_width = 7

// The shape of a box's arrow, wherever it's put. Its head has to be shorter than the shortest
// arrow, which is twice the short reach.
const small_head_length = 4.8
const small_head_half_width = 3.0
const small_shaft_half_width = 0.9

// Draws a part of the plot that's `columns` by `rows` squares, from `corner`.
data Page { corner: Spot, columns: Int, rows: Int, shapes: List<Html> = [] }

// Returns a drawing for each part of the plot that has a stem, some path or an obstacle, from the
// north-west.
pub fn drawings(harvest: Plan, opened: Gaps) -> List<Html> {
  map = harvest.plot
  var pages = Map<Spot, Page>()
  for spot in map.stems.keys() + map.path.keys() + map.obstacles.keys() {
    page = page_with(map, spot)
    pages[page.corner] = page
  }

  for spot in opened.squares { add(edit pages, map, [spot], filled_square(spot, "#ffe9a8")) }
  for spot in map.path { add(edit pages, map, [spot], filled_square(spot, "#a9b4bd")) }
  for spot in map.obstacles { add(edit pages, map, [spot], obstacle_shape(spot)) }
  for cut in harvest.cuts {
    add(edit pages, map, [cut.stump] + cut.squares(), lane_shape(cut))
  }

  for spot, _ in map.stems { add(edit pages, map, [spot], stem_shape(harvest, spot)) }
  pages.values().sorted_by(page => (page.corner.y, page.corner.x)).map(page => page.to_svg())
}

fn page_with(map: Plot, spot: Spot) -> Page {
  (columns, rows) = (page_span(map.width), page_span(map.depth))
  corner = Spot { x: spot.x.floor_div(columns) * columns, y: spot.y.floor_div(rows) * rows }
  Page {
    corner,
    columns: min(columns, map.columns() - corner.x),
    rows: min(rows, map.rows() - corner.y),
  }
}

// Shares a side of the plot evenly among the fewest pages. The result is in squares.
fn page_span(side_metres: Int) -> Int {
  side_metres.ceil_div(side_metres.ceil_div(max_page_metres)) * squares_per_metre
}

// Adds a shape to each page that has one of its squares.
fn add(edit pages: Map<Spot, Page>, map: Plot, squares: [Spot], shape: Html) {
  for corner in Set.of(squares.map(spot => page_with(map, spot).corner)) {
    if edit pages.get(corner) is some(page) { page.shapes.push(shape) }
  }
}

// Where a square's middle is in the drawing.
fn middle_on_paper(spot: Spot) -> (Int, Int) { (spot.x * square, spot.y * square) }

// Where its north-west corner is.
fn corner_on_paper(spot: Spot) -> (Int, Int) {
  (x, y) = middle_on_paper(spot)
  (x - square / 2, y - square / 2)
}

fn Page.to_svg(self) -> Html {
  (left, top) = corner_on_paper(@corner)
  (width, height) = (@columns * square, @rows * square)
  var grid = List<Html>()
  for column in @corner.x..@corner.x + @columns {
    if column % grid_step != 0 { continue }
    (x, _) = middle_on_paper(Spot { ..@corner, x: column })
    grid.push("<line x1='{x}' y1='{top}' x2='{x}' y2='{top + height}' stroke='#ddd'/>")
    grid.push(label(x, top - 16, 14, "{metres(column)} E"))
  }

  for row in @corner.y..@corner.y + @rows {
    if row % grid_step != 0 { continue }
    (_, y) = middle_on_paper(Spot { ..@corner, y: row })
    grid.push("<line x1='{left}' y1='{y}' x2='{left + width}' y2='{y}' stroke='#ddd'/>")
    grid.push(label(left - 26, y, 14, "{metres(row)} S"))
  }

  """
    <svg xmlns='http://www.w3.org/2000/svg' font-family='sans-serif' viewBox='{left - margin} {top - margin} {width + 2 * margin} {height + 2 * margin}'>
    <rect x='{left}' y='{top}' width='{width}' height='{height}' fill='none' stroke='#000'/>
    {grid}{@shapes}
    </svg>
    """
}

// Centres the text on that point.
fn label(x: Int, y: Int, size: Int, text: Str) -> Html {
  "<text x='{x}' y='{y + size * 3 / 8}' font-size='{size}' text-anchor='middle'>{text}</text>"
}

fn filled_square(spot: Spot, color: Str) -> Html {
  (x, y) = corner_on_paper(spot)
  "<rect x='{x}' y='{y}' width='{square}' height='{square}' fill='{color}'/>"
}

// A frame leaves the path or the stem on its square in sight, and this one is heavy enough to show
// all round a number's ring.
fn obstacle_shape(spot: Spot) -> Html {
  (x, y) = corner_on_paper(spot)
  "<rect x='{x}' y='{y}' width='{square}' height='{square}' fill='none' stroke='#000' stroke-width='4'/>"
}

// A thin line as long as the stem.
fn lane_shape(cut: Lane) -> Html {
  (x, y) = middle_on_paper(cut.stump)
  tip_x = x + cut.length * square * cut.direction.east / lane.unit
  tip_y = y + cut.length * square * cut.direction.south / lane.unit
  "<line x1='{x}' y1='{y}' x2='{tip_x}' y2='{tip_y}' stroke='#d08c72' stroke-width='1.5'/>"
}

// A cut's number and its arrow are one shape, so that they're never apart. A ring and its arrowhead
// need the ground within a metre, where no other cut may stand.
fn cut_shape(harvest: Plan, at: Size) -> Html {
  (cut, number) = (harvest.cuts[at], "{at + 1}")
  is_crowded = gaps.crown(cut.stump).any(near => near != cut.stump and harvest.positions.has(near))
  if is_crowded { boxed(cut, number) } else { ringed(cut, number) }
}

fn ringed(cut: Lane, number: Str) -> Html {
  (x, y) = middle_on_paper(cut.stump)
  ring: Html = "<circle cx='{x}' cy='{y}' r='{ring_radius}' fill='#fff' stroke='#000' stroke-width='{ring_line_width}'/>"
  head = arrow(F64(x), F64(y), cut.direction, [
    (ring_head_start + ring_head_length, 0.0),
    (ring_head_start, ring_head_half_width),
    (ring_head_start, -ring_head_half_width),
  ])

  "{ring}{label(x, y, font_size(number, max_font_size), number)}{head}"
}

fn font_size(number: Str, largest: Int) -> Int { min(largest, 2 * max_number_width / number.size) }

// All of this stays inside the cut's own square.
fn boxed(cut: Lane, number: Str) -> Html {
  (x, y) = middle_on_paper(cut.stump)
  half_side = F64(box_side) / 2.0
  (left, top) = ((F64(x) - half_side).to_fixed(1), (F64(y) - half_side).to_fixed(1))
  box: Html = "<rect x='{left}' y='{top}' width='{box_side}' height='{box_side}' rx='4' fill='#fff' stroke='#555' stroke-width='0.6'/>"
  if number.size == 1 {
    "{box}{side_by_side(x, y, number, cut.direction)}"
  } else {
    "{box}{stacked(x, y, number, cut.direction)}"
  }
}

// One digit has its arrow beside it.
fn side_by_side(x: Int, y: Int, digit: Str, direction: Direction) -> Html {
  middle = F64(x) + arrow_shift_east
  pointer = small_arrow(middle, F64(y), arrow_short_reach, arrow_long_reach, direction)
  "{label(x - lone_digit_shift_west, y, max_font_size, digit)}{pointer}"
}

// More have it below them, and are fitted to the box, since fonts differ in width.
fn stacked(x: Int, y: Int, number: Str, direction: Direction) -> Html {
  size = font_size(number, stacked_font_size)
  width = min(stacked_digit_width * number.size, max_number_width)
  digits: Html = "<text x='{x}' y='{y}' font-size='{size}' text-anchor='middle' textLength='{width}' lengthAdjust='spacingAndGlyphs'>{number}</text>"
  middle = F64(y) + arrow_shift_south
  "{digits}{small_arrow(F64(x), middle, arrow_long_reach, arrow_short_reach, direction)}"
}

// An arrow through that point, as long as fits in the room to each side of it and above and below.
fn small_arrow(x: F64, y: F64, sideways: F64, upward: F64, direction: Direction) -> Html {
  (east, south) = step_of(direction)
  reach = 1.0 / (east / sideways).hypot(south / upward)
  neck = reach - small_head_length
  side = [
    (neck, small_head_half_width),
    (neck, small_shaft_half_width),
    (-reach, small_shaft_half_width),
  ]
  other_side = side.reversed().map(((ahead, aside)) => (ahead, -aside))
  arrow(x, y, direction, [(reach, 0.0)] + side + other_side)
}

// Each corner is given by how far it is ahead of that point, and to its right.
fn arrow(x: F64, y: F64, direction: Direction, corners: [(F64, F64)]) -> Html {
  (east, south) = step_of(direction)
  points = corners.map(((ahead, aside)) => {
    (corner_x, corner_y) = (x + ahead * east - aside * south, y + ahead * south + aside * east)
    "{corner_x.to_fixed(1)},{corner_y.to_fixed(1)}"
  })

  "<polygon points='{points.join(" ")}' fill='#b4431e'/>"
}

fn step_of(direction: Direction) -> (F64, F64) {
  (F64(direction.east) / F64(lane.unit), F64(direction.south) / F64(lane.unit))
}

fn stem_shape(harvest: Plan, spot: Spot) -> Html {
  if harvest.positions.get(spot) is some(at) { return cut_shape(harvest, at) }
  (x, y) = middle_on_paper(spot)
  if harvest.is_blocked(spot) {
    cross = "M{x - 7} {y - 7}l14 14m0 -14l-14 14"
    return "<path d='{cross}' stroke='#c00' stroke-width='3'/>"
  }

  stem = harvest.plot.stems[spot]
  radius = min(3 + stem.thickness / 30, 8)
  fill = if harvest.plot.is_old_enough(stem) { "#2c6b2f" } else { "#fff" }
  "<circle cx='{x}' cy='{y}' r='{radius}' fill='{fill}' stroke='#2c6b2f' stroke-width='1.5'/>"
}
