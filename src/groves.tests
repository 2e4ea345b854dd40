// Plots for tests.
import random
import ./clear_ground { ClearGround, Clearance, open_edges }
import ./ground { Spot }
import ./plot { Plot, Stem }

// Makes a plot for 2027 with a square for each character: X is an old stem that's marked, o is one
// that isn't, y is a young one, = is the path and # is an obstacle. All are as thin as can be.
pub fn drawn(picture: Str) -> Plot {
  lines = picture.lines()
  var map = Plot.new(2027, lines[0].size / 2, lines.size / 2)
  for y, line in lines {
    for x, char in line.char_list() {
      spot = Spot { x, y }
      if char is 'X' | 'o' { map.put_stem(spot, Stem { year: 2020, thickness: 1 }) }
      if char == 'y' { map.put_stem(spot, Stem { year: 2026, thickness: 1 }) }
      if char == 'X' { map.mark(spot) }
      if char == '=' { map.lay_path(spot) }
      if char == '#' { map.put_obstacle(spot) }
    }
  }

  map
}

type Percent = Int where 0 <= it <= 100
type Age = Int where 1 <= it <= 7
pub type PathShape = missing | straight | scattered
pub type Edges = closed | open | mixed
pub type Obstacles = missing | fence | scattered

// Describes a random plot, from a bare one to a solid thicket.
pub data Sketch {
  seed: u64,
  crowding: Percent,
  marking: Percent,
  cutting_age: Age,
  path: PathShape,
  edges: Edges,
  obstacles: Obstacles,
}

pub fn Sketch.to_plot(self) -> Plot {
  var rng = random.new(@seed), map = Plot.new(2027, 8, 6)
  map.set_cutting_age(@cutting_age)
  for y in 0..map.rows() {
    for x in 0..map.columns() {
      spot = Spot { x, y }
      is_path = match @path {
        :missing => false
        :straight => y == 5
        :scattered => rng.below(40) == 0
      }

      if is_path {
        map.lay_path(spot)
      } else if rng.below(100) < @crowding {
        // Most are short enough to fall inside the plot.
        thickest = if rng.below(10) == 0 { 400 } else { 30 }
        stem = Stem { year: 2027 - rng.below(12), thickness: 1 + rng.below(thickest) }
        map.put_stem(spot, stem)
        if map.is_old_enough(stem) and rng.below(100) < @marking { map.mark(spot) }
      }
    }
  }

  if @edges is :open { map.set_clear_ground(open_edges) }
  if @edges is :mixed {
    // Most are short enough to stop some lanes and not others.
    figures: [Clearance; 8] = [0, 0, 1, 2, 3, 5, 30, 99]
    picked = List.filled_by(4, _ => figures[rng.below(figures.size)])
    map.set_clear_ground(ClearGround {
      north: picked[0],
      east: picked[1],
      south: picked[2],
      west: picked[3],
    })
  }

  // These land on stems and path as well as on open ground.
  for y in 0..map.rows() {
    for x in 0..map.columns() {
      is_obstacle = match @obstacles {
        :missing => false
        :fence => x == 11
        :scattered => rng.below(15) == 0
      }

      if is_obstacle { map.put_obstacle(Spot { x, y }) }
    }
  }

  map
}

// Whether a lane may lie on this square. It measures in metres, and uses nothing of Plot's code.
pub fn has_plain_room(map: Plot, spot: Spot) -> Bool {
  ClearGround { north, east, south, west } = map.clear_ground
  (x, y) = (F64(spot.x) / 2.0 + 0.25, F64(spot.y) / 2.0 + 0.25)
  -plain_metres(west) < x < F64(map.width) + plain_metres(east)
    and -plain_metres(north) < y < F64(map.depth) + plain_metres(south)
    and not map.obstacles.has(spot)
}

fn plain_metres(figure: Int) -> F64 {
  if figure == 99 { F64.infinity() } else { F64(figure) }
}

// Takes a stem off the map, and leaves any obstacle that it stood on.
pub fn cut_down(edit map: Plot, stump: Spot) {
  is_on_obstacle = map.obstacles.has(stump)
  while map.stems.has(stump) { map.erase(stump) }
  if is_on_obstacle { map.put_obstacle(stump) }
}
