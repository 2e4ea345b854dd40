// These tests read a drawing back, and see what a grower would in its shapes.
import html { Tag }
import random
import ./clear_ground { closed_edges, open_edges }
import ./groves { Sketch }
import ./plot { Stem }

// These are the legend's ①, ●, ○ and ✕.
type Mark = numbered(Int) | filled | hollow | cross

// In squares, east and south of the middle of the plot's first square.
data Point { x: F64, y: F64 }

// The paper that a stem's mark or number takes up: all that's within `radius` of a rectangle.
// `layer` says how late it's painted.
data Patch { stem: Spot, layer: Int, middle: Point, half: Point, radius: F64 }

data Arrow { layer: Int, corners: List<Point> }

data Reading {
  // The ground that's framed, from `corner` up to `end`.
  corner: Spot,
  end: Spot,
  marks: Map<Spot, Mark> = Map(),
  grey: Set<Spot> = Set(),
  yellow: Set<Spot> = Set(),
  framed: Set<Spot> = Set(),
  tips: Map<Spot, Point> = Map(),
  patches: List<Patch> = [],
  arrows: List<Arrow> = [],
  grid_labels: List<(Text, Point)> = [],
}

fn attribute(tag: Tag, name: Str) -> Text { tag.get(name) else panic("{name} is missing") }

fn to_squares(units: Str) -> F64 {
  (units.to_float() else panic("{units} isn't a number")) / 20.0
}

fn point_at(tag: Tag, x: Str, y: Str) -> Point {
  Point { x: to_squares(attribute(tag, x)), y: to_squares(attribute(tag, y)) }
}

// The square whose middle is this far east and south of the point.
fn Point.square(self, offset: F64 = 0.0) -> Spot {
  (x, y) = (@x + offset, @y + offset)
  expect (x - x.round()).abs() < 0.001 and (y - y.round()).abs() < 0.001
  Spot { x: x.round().to_int() else panic("x"), y: y.round().to_int() else panic("y") }
}

// Reads the plot's outline, which has to be in view with room for the grid's labels around it.
fn read_frame(svg: Tag, outline: Tag) -> Reading {
  (from, size) = (point_at(outline, "x", "y"), point_at(outline, "width", "height"))
  view = attribute(svg, "viewbox").words().map(word => to_squares(word))
  expect view == [from.x - 2.5, from.y - 2.5, size.x + 5.0, size.y + 5.0]
  corner = from.square(0.5)
  Reading { corner, end: corner.moved(size.square().x, size.square().y) }
}

fn Reading.add_mark(edit self, spot: Spot, mark: Mark) {
  expect not @marks.has(spot)
  @marks[spot] = mark
}

fn read_drawing(drawing: Html) -> Reading {
  // Each element comes with the text that's in it.
  var elements = List<(Tag, Text)>()
  for token in html.tokens(drawing.text()) {
    if token is :start(tag) { elements.push((tag, "")) }
    if token is :text(text) { elements[elements.size - 1].1.add(text.trim()) }
  }

  var seen = read_frame(elements[0].0, elements[1].0)
  for at in 2..elements.size {
    ((tag, text), before) = (elements[at], elements[at - 1].0)
    is_ground = tag.name == "rect" and tag.get("fill") != "#fff"

    // Ground that was painted later would hide what stands or falls on it.
    expect not is_ground or (seen.marks.is_empty() and seen.tips.is_empty())
    expect not (is_ground and tag.get("fill") != "none") or seen.framed.is_empty()
    expect_legible(tag, text)
    seen.patches.append(patches_of(tag, text, at))
    match (tag.name[..], tag.get("fill") else tag.get("stroke") else "") {
      ("rect", "#a9b4bd") => seen.grey.add(square_of(tag))
      ("rect", "#ffe9a8") => seen.yellow.add(square_of(tag))
      ("rect", "#fff") => seen.add_mark(middle_of(tag).square(), :hollow)
      ("rect", "none") => seen.framed.add(square_of_frame(tag))
      ("line", "#ddd") => {}
      ("line", _) => seen.tips[point_at(tag, "x1", "y1").square()] = point_at(tag, "x2", "y2")
      ("polygon", _) => seen.arrows.push(Arrow { layer: at, corners: corners_of(tag) })
      ("circle", "#fff") => seen.add_mark(point_at(tag, "cx", "cy").square(), :hollow)
      ("circle", _) => seen.add_mark(point_at(tag, "cx", "cy").square(), :filled)
      ("path", _) => seen.add_mark(middle_of_cross(tag), :cross)
      ("text", _) if text.to_int() is some(number) => {
        (ring, place) = (middle_of(before), point_at(tag, "x", "y"))
        expect seen.marks[ring.square()] == :hollow
        expect before.name == "rect" or (place.x - ring.x).hypot(place.y - ring.y) < 0.3
        seen.marks[ring.square()] = :numbered(number)
      }
      ("text", _) => seen.grid_labels.push((text, point_at(tag, "x", "y")))
      else => panic("the legend doesn't explain a {tag.name} like that")
    }
  }

  seen
}

// A shape has to show on white paper, and to leave its neighbours' squares in sight.
fn expect_legible(tag: Tag, text: Str) {
  if tag.name == "text" {
    size = to_squares(attribute(tag, "font-size"))

    // A digit is a little over half as wide as it's tall, and a number has to fit in its ring.
    expect size >= 0.4 and (text.to_int() is none or size * 0.55 * F64(text.size) < 1.1)
    return
  }

  expect ["fill", "stroke"].any(
    name => tag.get(name) is some(ink) and ink != "none" and ink != "#fff"
  )
  if tag.name == "circle" { expect 0.15 <= to_squares(attribute(tag, "r")) <= 0.55 }
}

// Takes a circle or a rectangle.
fn middle_of(tag: Tag) -> Point {
  if tag.name == "circle" { return point_at(tag, "cx", "cy") }
  (from, size) = (point_at(tag, "x", "y"), point_at(tag, "width", "height"))
  Point { x: from.x + size.x / 2.0, y: from.y + size.y / 2.0 }
}

fn square_of(rect: Tag) -> Spot {
  expect point_at(rect, "width", "height") == Point { x: 1.0, y: 1.0 }
  point_at(rect, "x", "y").square(0.5)
}

// A frame has to be black, and to reach past the largest circle, whose radius is 0.55.
fn square_of_frame(rect: Tag) -> Spot {
  expect attribute(rect, "stroke") == "#000"
  expect 0.5 + to_squares(attribute(rect, "stroke-width")) / 2.0 > 0.58
  square_of(rect)
}

fn corners_of(polygon: Tag) -> List<Point> {
  attribute(polygon, "points").words().map(pair => {
    (x, y) = pair.cut(',')
    Point { x: to_squares(x), y: to_squares(y else "") }
  })
}

fn middle_of_cross(path: Tag) -> Spot {
  (x, y) = attribute(path, "d").trim_prefix("M").trim_suffix("l14 14m0 -14l-14 14").cut(' ')
  Point { x: to_squares(x), y: to_squares(y else "") }.square(0.35)
}

const no_size = Point { x: 0.0, y: 0.0 }

fn patches_of(tag: Tag, text: Str, layer: Int) -> List<Patch> {
  stroke = to_squares(tag.get("stroke-width") else "0") / 2.0
  match tag.name[..] {
    "circle" => {
      radius = to_squares(attribute(tag, "r")) + stroke
      [patch_at(point_at(tag, "cx", "cy"), no_size, radius, layer)]
    }
    "rect" if tag.get("rx") is some(rounding) => {
      (size, radius) = (point_at(tag, "width", "height"), to_squares(rounding))
      half = Point { x: size.x / 2.0 - radius, y: size.y / 2.0 - radius }
      [patch_at(middle_of(tag), half, radius + stroke, layer)]
    }
    // A cross is taken as dots along its two bars.
    "path" => {
      spot = middle_of_cross(tag)
      List.filled_by(18, at => {
        (out, slope) = (0.075 * F64(at / 2 - 4), F64(at % 2 * 2 - 1))
        patch_at(
          Point { x: F64(spot.x) + out, y: F64(spot.y) + out * slope },
          no_size,
          stroke,
          layer,
        )
      })
    }
    "text" if text.to_int() is not none => {
      (size, base) = (to_squares(attribute(tag, "font-size")), point_at(tag, "x", "y"))
      width =
        tag.get("textlength").map(units => to_squares(units)) else size * 0.55 * F64(text.size)
      half = Point { x: width / 2.0, y: size * 0.36 }
      [patch_at(Point { x: base.x, y: base.y - half.y }, half, 0.0, layer)]
    }
    else => []
  }
}

fn patch_at(middle: Point, half: Point, radius: F64, layer: Int) -> Patch {
  stem = Point { x: middle.x.round(), y: middle.y.round() }.square()
  Patch { stem, layer, middle, half, radius }
}

// This is 0 or less for a point that it covers.
fn Patch.distance_to(self, point: Point) -> F64 {
  (east, south) = ((point.x - @middle.x).abs() - @half.x, (point.y - @middle.y).abs() - @half.y)
  max(east, 0.0).hypot(max(south, 0.0)) - @radius
}

fn Patch.gap_to(self, other: Patch) -> F64 {
  half = Point { x: @half.x + other.half.x, y: @half.y + other.half.y }
  Patch { ..self, half }.distance_to(other.middle) - other.radius
}

// Ten points along each side.
fn Arrow.outline(self) -> List<Point> {
  List.filled_by(@corners.size * 10, at => {
    (from, to) = (@corners[at / 10], @corners[(at / 10 + 1) % @corners.size])
    part = F64(at % 10) / 10.0
    Point { x: from.x + (to.x - from.x) * part, y: from.y + (to.y - from.y) * part }
  })
}

fn Arrow.touches(self, patch: Patch) -> Bool {
  patch.distance_to(@corners[0]) < 1.0 and @outline().any(point => patch.distance_to(point) <= 0.0)
}

// A line that goes east from a point inside crosses an odd number of sides.
fn Arrow.covers(self, point: Point) -> Bool {
  var is_inside = false
  for at, from in @corners {
    to = @corners[(at + 1) % @corners.size]
    if (from.y > point.y) == (to.y > point.y) { continue }
    if from.x + (point.y - from.y) / (to.y - from.y) * (to.x - from.x) > point.x {
      is_inside = not is_inside
    }
  }

  is_inside
}

fn Arrow.overlaps(self, other: Arrow) -> Bool {
  (mine, theirs) = (@corners[0], other.corners[0])
  (mine.x - theirs.x).hypot(mine.y - theirs.y) < 2.0
    and @outline().any(point => other.covers(point))
}

fn Reading.hides(self, arrow: Arrow) -> Bool {
  @patches.any(patch => patch.layer > arrow.layer and arrow.touches(patch))
}

fn Reading.covers(self, spot: Spot) -> Bool {
  @corner.x <= spot.x < @end.x and @corner.y <= spot.y < @end.y
}

fn plain_mark(harvest: Plan, spot: Spot) -> Mark {
  map = harvest.plot
  if harvest.cuts.find_where(cut => cut.stump == spot) is some(at) { return :numbered(at + 1) }
  if map.marked.has(spot) { return :cross }
  if map.year - map.stems[spot].year >= map.cutting_age { :filled } else { :hollow }
}

// How far a point is along the lane and to its right, going by the compass bearing alone.
fn along(cut: Lane, point: Point) -> (F64, F64) {
  angle = (22.5 * F64(Int(cut.direction))).to_radians()
  (east, north) = (point.x - F64(cut.stump.x), F64(cut.stump.y) - point.y)
  (east * angle.sin() + north * angle.cos(), east * angle.cos() - north * angle.sin())
}

fn expect_lane(page: Reading, cut: Lane) {
  // The drawing is rounded to a twentieth of a square.
  (reach, drift) = along(cut, page.tips[cut.stump])
  expect (reach - F64(cut.length)).abs() < 0.1 and drift.abs() < 0.1
}

// A number can be read, and just one arrow is joined to it. That's in full sight, and hides
// nothing.
fn expect_number_and_arrow(page: Reading, cut: Lane) {
  [ring, digits] = page.patches.filter(patch => patch.stem == cut.stump)
    else panic("a cut has a number, and something around it")
  [arrow] = page.arrows.filter(arrow => arrow.touches(ring))
    else panic("a number has one arrow joined to it")
  expect not page.hides(arrow) and not arrow.touches(digits)
  for other in page.patches.filter(patch => patch.stem != cut.stump) {
    expect not arrow.touches(other) and digits.gap_to(other) > 0.0

    // Their outlines may just meet.
    expect ring.gap_to(other) > -0.03
  }

  expect page.arrows.all(other => other == arrow or not arrow.overlaps(other))
  corners = arrow.corners.map(corner => along(cut, corner)).sorted_by(corner => corner.1)
  if ring.half == no_size { return expect_arrowhead(corners) }

  // A box holds all of its number and its arrow.
  for (east, south) in [(-1.0, -1.0), (-1.0, 1.0), (1.0, -1.0), (1.0, 1.0)] {
    (x, y) = (digits.middle.x + east * digits.half.x, digits.middle.y + south * digits.half.y)
    expect ring.distance_to(Point { x, y }) <= 0.0
  }

  expect arrow.corners.all(corner => ring.distance_to(corner) <= 0.0)
  expect_whole_arrow(corners)
}

// Its point is well ahead of the rest, and midway between its barbs, which are level.
fn expect_whole_arrow(corners: [(F64, F64)]) {
  [left, _, _, point, _, _, right] = corners else panic("an arrow has seven corners")
  tail = corners.map(corner => corner.0).min() else panic("it has corners")
  expect corners.count(corner => corner.0 > point.0 - 0.2) == 1 and point.0 - tail > 0.39
  expect (left.0 - right.0).abs() < 0.01 and right.1 - left.1 > 0.29
  expect ((left.1 + right.1) / 2.0 - point.1).abs() < 0.01
}

// The head's point is on the line, and further out than its barbs, which clear the number's ring.
fn expect_arrowhead(corners: [(F64, F64)]) {
  [left, point, right] = corners else panic("an arrowhead has three corners")
  expect point.1.abs() < 0.1 and left.1 < -0.2 and right.1 > 0.2
  for barb in [left, right] { expect 0.55 < barb.0 < point.0 - 0.5 }
}

// Each multiple of 5 m is labelled once, beside its own column or row.
fn expect_grid(page: Reading) {
  columns = grid_lines(page.corner.x, page.end.x).map(x => ("{x / 2} E", x))
  rows = grid_lines(page.corner.y, page.end.y).map(y => ("{y / 2} S", y))
  expect page.grid_labels.map(each => each.0) == (columns + rows).map(each => each.0)
  for at, (text, square_number) in columns + rows {
    place = page.grid_labels[at].1
    expect ((if text.ends_with("E") { place.x } else { place.y }) - F64(square_number)).abs() < 0.3
  }
}

fn grid_lines(from: Int, to: Int) -> List<Int> {
  List.filled_by(to - from, at => from + at).filter(number => number % 10 == 0)
}

fn expect_faithful_drawings(map: Plot) {
  harvest = Plan.new(map)
  opened = Gaps.new(harvest)
  pages = drawings(harvest, opened).map(drawing => read_drawing(drawing))
  used = map.stems.keys() + map.path.keys() + map.obstacles.keys()
  for spot in used { expect pages.count(page => page.covers(spot)) == 1 }
  expect pages.map(page => (page.corner.y, page.corner.x)).is_sorted()
  for page in pages {
    expect map.contains(page.corner) and map.contains(page.end.moved(-1, -1))
    expect page.end.x - page.corner.x <= 60 and page.end.y - page.corner.y <= 60
    expect used.any(spot => page.covers(spot))

    stems = map.stems.keys().filter(spot => page.covers(spot))
    expect page.marks == Map.of(stems, spot => (spot, plain_mark(harvest, spot)))
    expect page.grey == Set.of(map.path.keys().filter(spot => page.covers(spot)))
    expect page.framed == Set.of(map.obstacles.keys().filter(spot => page.covers(spot)))
    expect page.yellow == Set.of(opened.squares.keys().filter(spot => page.covers(spot)))

    cuts = harvest.cuts.filter(cut => (cut.squares() + [cut.stump]).any(spot => page.covers(spot)))
    expect page.tips.size == cuts.size
    for cut in cuts { expect_lane(page, cut) }

    // An arrow whose number is on another page could be taken for a neighbour's.
    numbered = cuts.filter(cut => page.covers(cut.stump))
    expect page.arrows.size == numbered.size
    for cut in numbered { expect_number_and_arrow(page, cut) }
    expect_grid(page)
  }
}

test "the drawing has each stem, lane, gap, obstacle and square of path, as the legend says" (
  sketch: Sketch,
) {
  expect_faithful_drawings(sketch.to_plot())
}

test "a larger plot's pages are drawn faithfully, with lanes that cross from one to the next" {
  (width, depth) = each((30, 30), (31, 5), (7, 61), (60, 91))
  var map = Plot.new(2027, plot.Metres(width), plot.Metres(depth))
  map.set_clear_ground(each(closed_edges, open_edges))
  for y in 0..map.rows() by 9 {
    for x in y % 7..map.columns() by 7 {
      spot = Spot { x, y }
      map.put_stem(spot, Stem { year: 2027 - x % 6, thickness: 1 + x * y % 120 })
      if x % 6 > 3 { map.mark(spot) }
    }
  }

  map.lay_path(Spot { x: map.columns() - 1, y: 1 })
  expect_faithful_drawings(map)
}

// The pages meet at the corner of the square (40, 40). Most of the stems are marked, and those that
// aren't are as thick as can be.
test "a clump that stands where four pages meet is drawn faithfully" (seed: u64, crowding: u8) {
  var map = Plot.new(2027, 40, 40), rng = random.new(seed)
  map.lay_path(Spot { x: 20 + rng.below(16), y: 20 + rng.below(40) })
  for y in 36..44 {
    for x in 36..44 {
      if rng.below(256) > crowding { continue }
      is_cut = rng.below(6) > 0
      map.put_stem(Spot { x, y }, Stem { year: 2020, thickness: if is_cut { 20 } else { 400 } })
      if is_cut { map.mark(Spot { x, y }) }
    }
  }

  expect_faithful_drawings(map)
}

test "a solid harvest, whose numbers run to four digits, is drawn faithfully" {
  var map = Plot.new(2027, 16, 16)
  map.set_clear_ground(open_edges)
  for y in 0..map.rows() {
    for x in 0..map.columns() {
      map.put_stem(Spot { x, y }, Stem { year: 2020, thickness: 1 })
      map.mark(Spot { x, y })
    }
  }

  expect Plan.new(map).cuts.size == 1024
  expect_faithful_drawings(map)
}

test "a ring's arrowhead clears the thickest stems and the crosses that stand all around its lane" {
  (direction, is_marked) = (each(Direction.all), each(false, true))
  var map = Plot.new(2027, 10, 10)
  cut = Lane { stump: Spot { x: 10, y: 10 }, direction, length: 7 }
  for y in 8..=12 {
    for x in 8..=12 {
      spot = Spot { x, y }
      if cut.squares().has(spot) { continue }
      map.put_stem(spot, Stem { year: 2020, thickness: if spot == cut.stump { 1 } else { 400 } })
      if is_marked or spot == cut.stump { map.mark(spot) }
    }
  }

  map.lay_path(cut.stump.moved(direction.east / 125, direction.south / 125))
  expect Plan.new(map).cuts == [cut]
  expect_faithful_drawings(map)
}

test "the arrowheads of two rings never meet, however near they stand and whichever way they fall" {
  (east, south) = each((2, 1), (1, 2), (-1, 2), (-2, 1), (2, 2), (3, 0))
  stump = Spot { x: 5, y: 5 }
  first = Lane { stump, direction: each(Direction.all), length: 7 }
  second = Lane { stump: stump.moved(east, south), direction: each(Direction.all), length: 7 }

  // Neither could be cut first.
  if first.squares().has(second.stump) and second.squares().has(first.stump) { return }
  shapes = [first, second].map(cut => ringed(cut, "88"))
  page = read_drawing(Page { corner: Spot { x: 0, y: 0 }, columns: 10, rows: 10, shapes }.to_svg())
  for cut in [first, second] { expect_number_and_arrow(page, cut) }
}

test "a page with only an obstacle is printed" {
  var map = Plot.new(2027, 90, 90)
  map.put_obstacle(Spot { x: 179, y: 60 })
  expect_faithful_drawings(map)
}

// Marks stems of 50 mm on these squares, and checks which way each falls and that its arrow shows.
fn expect_arrows(take map: Plot, cuts: [(Int, Int, Str)]) {
  for (x, y, _) in cuts {
    map.put_stem(Spot { x, y }, Stem { year: 2022, thickness: 50 })
    map.mark(Spot { x, y })
  }

  harvest = Plan.new(map)
  expect harvest.cuts.map(cut => (cut.stump.x, cut.stump.y, cut.direction.label)) == cuts
  page = read_drawing(drawings(harvest, Gaps.new(harvest))[0])
  expect page.arrows.count(arrow => not page.hides(arrow)) == cuts.size
  expect_faithful_drawings(map)
}

test "a cut that falls across its neighbour's stump shows its own arrow" {
  expect_arrows(Plot.new(2027, 30, 20), [(30, 20, "N"), (29, 19, "SE")])
}

test "each of three cuts in a row shows its own arrow" {
  expect_arrows(Plot.new(2027, 12, 1), [(2, 0, "E"), (1, 0, "E"), (0, 0, "E")])
}

test "each of nine cuts in a block shows its own arrow, even the one in the middle" {
  expect_arrows(Plot.new(2027, 30, 20), [
    (30, 20, "N"),
    (31, 20, "W"),
    (31, 21, "NW"),
    (30, 21, "N"),
    (30, 22, "N"),
    (31, 22, "NNW"),
    (32, 22, "NW"),
    (32, 21, "WNW"),
    (32, 20, "W"),
  ])
}
