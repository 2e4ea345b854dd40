const here = Spot { x: 3, y: 4 }

fn stem_from(year: Year) -> Stem { Stem { year, thickness: 60 } }

test "a square holds one stem, which can be corrected or erased" {
  var plot = Plot.new(2027, 10, 5)
  plot.put_stem(here, stem_from(2020))
  plot.put_stem(here, stem_from(2022))
  expect plot.stems.size == 1 and plot.age(plot.stems[here]) == 5
  plot.erase(here)
  expect plot.stems.is_empty()
}

test "a stem has to be inside the plot, and to have come up already" {
  var plot = Plot.new(2027, 10, 5)
  plot.put_stem(Spot { x: 19, y: 9 }, stem_from(2027))
  outside = each(Spot { x: 20, y: 9 }, Spot { x: 19, y: 10 }, Spot { x: -1, y: 0 })
  expect plot.put_stem(outside, stem_from(2027)) fails :outside
  expect plot.put_stem(here, stem_from(2028)) fails :future_year
}

test "a stem and the path never share a square" {
  var plot = Plot.new(2027, 10, 5)
  plot.lay_path(here)
  expect plot.put_stem(here, stem_from(2020)) fails :on_path
  plot.erase(here)
  plot.put_stem(here, stem_from(2020))
  expect plot.lay_path(here) fails :stem_in_path
  expect plot.path.is_empty()
}

test "the path stays inside the plot, and a plot isn't shrunk from under it" {
  var plot = Plot.new(2027, 10, 5)
  expect plot.lay_path(Spot { x: 20, y: 0 }) fails :outside
  plot.lay_path(here)
  expect plot.resize(10, 2) fails :outside
  plot.resize(2, 3)
  expect (plot.columns(), plot.rows()) == (4, 6) and plot.path.has(here)
}

test "an obstacle shares a square with a stem or the path, whichever came first, and is erased first" {
  (is_stem, is_first) = (each(false, true), each(false, true))
  var plot = Plot.new(2027, 10, 5)
  if is_first { plot.put_obstacle(here) }
  if is_stem { plot.put_stem(here, stem_from(2020)) } else { plot.lay_path(here) }
  if is_stem { plot.mark(here) }
  if not is_first { plot.put_obstacle(here) }
  expect plot.obstacles.has(here)
  plot.erase(here)
  expect plot.obstacles.is_empty() and plot.path.has(here) != is_stem
  expect plot.marked.has(here) == is_stem and plot.mapped == if is_stem { 1 } else { 0 }
  plot.erase(here)
  expect plot == Plot.new(2027, 10, 5)
}

test "an obstacle stays inside the plot, and a plot isn't shrunk from under it" {
  var plot = Plot.new(2027, 10, 5)
  expect plot.put_obstacle(Spot { x: 20, y: 0 }) fails :outside
  plot.put_obstacle(here)
  expect plot.resize(1, 5) fails :outside
  expect plot.resize(10, 2) fails :outside
  plot.resize(2, 3)
  expect plot.obstacles.has(here)
}

test "growing takes the added metres off the east and south figures, but not off a 99" {
  (before, side, after) =
    each((8, 15, 3), (8, 18, 0), (8, 10_000, 0), (98, 11, 97), (99, 500, 99), (8, 10, 8), (8, 1, 8))
  (figure, left) = (clear_ground.Clearance(before), clear_ground.Clearance(after))
  all = ClearGround { north: figure, east: figure, south: figure, west: figure }
  var wider = Plot.new(2027, 10, 10)
  wider.set_clear_ground(all)
  var deeper = copy wider
  wider.resize(Metres(side), 10)
  deeper.resize(10, Metres(side))
  expect wider.clear_ground == ClearGround { ..all, east: left }
  expect deeper.clear_ground == ClearGround { ..all, south: left }
}

test "the nearest path doesn't depend on which way it was drawn" {
  var plot = Plot.new(2027, 10, 5)
  first = each(-1, 1)
  for south in [first, -first] { plot.lay_path(here.moved(0, south)) }
  expect plot.nearest_path(here) == here.moved(0, -1)
}

test "a stem can be marked from the year that it reaches the cutting age" {
  var plot = Plot.new(2027, 10, 5)
  expect plot.mark(here) fails :no_stem
  plot.put_stem(here, stem_from(2025))
  expect plot.mark(here) fails :too_young
  plot.put_stem(here, stem_from(2024))
  plot.mark(here)
  expect plot.marked.has(here)
}

test "a mark goes when its stem is erased or turns out to be too young" {
  var plot = Plot.new(2027, 10, 5)
  plot.put_stem(here, stem_from(2022))
  plot.mark(here)
  plot.put_stem(here, stem_from(2023))
  plot.set_cutting_age(4)
  expect plot.marked.has(here)

  match each(0..3) {
    0 => plot.erase(here)
    1 => plot.put_stem(here, stem_from(2024))
    else => plot.set_cutting_age(5)
  }

  expect plot.marked.is_empty()
}
