import ./clear_ground { ClearGround, closed_edges, open_edges }
import ./groves { Sketch, cut_down, drawn, has_plain_room }

// Stems in a drawing reach 3.5 m, which is seven squares.
fn order(picture: Str) -> List<(Int, Int, Direction)> {
  Plan.new(drawn(picture)).cuts.map(cut => (cut.stump.x, cut.stump.y, cut.direction))
}

test "a stem falls toward the path" {
  expect order("""
    =.......X.......
    ................
    """)
    == [(8, 0, :w)]
  expect order("""
    ........X......=
    ................
    """)
    == [(8, 0, :e)]
}

test "a stem falls another way if one that stays is in its lane" {
  expect order("""
    =y......X.......
    ................
    """)
    == [(8, 0, :e)]
  expect order("""
    y=......X.......
    ................
    """)
    == [(8, 0, :w)]
}

test "a stem waits for those in its lane, even if it's nearer the path" {
  expect order("""
    X.....X.....X.......
    =...................
    """)
    == [(12, 0, :e), (6, 0, :e), (0, 0, :e)]
}

test "the order walks on to the nearest stem, even past one that's nearer the path" {
  var map = drawn("""
    ====================
    X...................
    ...................X
    X...................
    """)
  map.set_clear_ground(open_edges)
  expect Plan.new(map).cuts.map(cut => (cut.stump.x, cut.stump.y)) == [(0, 1), (0, 3), (19, 2)]
}

test "with no path, the order starts nearest the middle, and stems fall toward it" {
  var map = Plot.new(2027, 40, 20)
  for (x, y) in [(0, 20), (40, 5), (79, 20), (40, 39)] {
    map.put_stem(Spot { x, y }, plot.Stem { year: 2020, thickness: 1 })
    map.mark(Spot { x, y })
  }

  expect Plan.new(map).cuts.map(cut => cut.direction) == [:s, :n, :w, :e]
}

test "two stems that each block the other are both left standing" {
  plan = Plan.new(drawn("X......X\n........"))
  expect plan.cuts.is_empty() and plan.blocked() == [Spot { x: 0, y: 0 }, Spot { x: 7, y: 0 }]
}

test "a blocked stem's best lane has the fewest stems in it" {
  best = Plan.new(drawn("..y.y...X..o....\n................")).best_lane(Spot { x: 8, y: 0 })
  expect best?.lane.direction == :e and best?.stems == some([Spot { x: 11, y: 0 }])
  expect Plan.new(drawn("X.\n..")).best_lane(Spot { x: 0, y: 0 }) is none
}

test "a lane leaves the plot only if its edges are open" {
  var map = drawn("X.\n..")
  expect Plan.new(map).cuts.is_empty()
  map.set_clear_ground(open_edges)
  expect Plan.new(map).cuts.size == 1
}

// Where a stem of 50 mm, whose lane is 9.5 m long, falls on a plot of 1 × 1 m.
fn fall_from(x: Int, y: Int, clear: ClearGround) -> Direction? {
  var map = Plot.new(2027, 1, 1)
  map.put_stem(Spot { x, y }, plot.Stem { year: 2022, thickness: 50 })
  map.mark(Spot { x, y })
  map.set_clear_ground(clear)
  Plan.new(map).cuts.first()?.direction
}

test "a lane may reach the far side of the clear ground on any side, but no further" {
  expect fall_from(0, 1, ClearGround { ..closed_edges, north: 9 }) == :n
  expect fall_from(0, 0, ClearGround { ..closed_edges, north: 9 }) is none
  expect fall_from(0, 0, ClearGround { ..closed_edges, east: 9 }) == :e
  expect fall_from(1, 0, ClearGround { ..closed_edges, east: 9 }) is none
  expect fall_from(0, 0, ClearGround { ..closed_edges, south: 9 }) == :s
  expect fall_from(0, 1, ClearGround { ..closed_edges, south: 9 }) is none
  expect fall_from(1, 0, ClearGround { ..closed_edges, west: 9 }) == :w
  expect fall_from(0, 0, ClearGround { ..closed_edges, west: 9 }) is none
}

test "the ground beyond a corner is clear as far as both of its sides are" {
  expect fall_from(0, 0, ClearGround { ..closed_edges, north: 7, west: 7 }) == :nw
  expect fall_from(0, 0, ClearGround { ..closed_edges, north: 7, west: 6 }) is none
}

test "a stem falls away from an obstacle, even if the path is beyond it" {
  expect order("=..#....X.......\n................") == [(8, 0, :e)]
  expect order("#=......X.......\n................") == [(8, 0, :w)]
}

test "a best lane never goes through an obstacle, even if that lane has fewer stems" {
  stump = Spot { x: 8, y: 0 }
  expect Plan.new(drawn("..y.y...X..#....\n................")).best_lane(stump)?.lane.direction
    == :w
  expect Plan.new(drawn("..y.#...X..#....\n................")).best_lane(stump) is none
}

test "next year has the stems that weren't cut, a year older, and a record of those that were" {
  next = Plan.new(drawn("Xy......X.......\n=...............")).next_year(:planned)
  expect next.year == 2028 and next.stems.keys().map(spot => spot.x) == [0, 1]
  expect next.age(next.stems[Spot { x: 1, y: 0 }]) == 2 and next.marked.is_empty()
  expect next.harvested == [
    plot.Harvested {
      spot: Spot { x: 8, y: 0 },
      stem: plot.Stem { year: 2020, thickness: 1 },
      year: 2027,
    },
  ]
  expect next.mapped == 3 and next.path.size == 1
  expect Plan.new(Plot.new(9999, 1, 1)).next_year(:planned) fails :last_year
}

// Whether the stem would land within 25 cm of the other. Measures with angles and metres, and uses
// nothing of the lane's code. It leaves a centimetre to allow for rounding.
fn would_hit(stump: Spot, direction: Direction, thickness: Int, other: Spot) -> Bool {
  (east, north) = (F64(other.x - stump.x) / 2.0, F64(stump.y - other.y) / 2.0)
  angle = (22.5 * F64(Int(direction))).to_radians()
  ahead = east * angle.sin() + north * angle.cos()
  aside = (east * angle.cos() - north * angle.sin()).abs()
  ahead > 0.0 and ahead < 3.0 + F64(thickness) / 8.0 + 0.24 and aside < 0.24
}

test "felling in the order given hits no stem that's still standing" (sketch: Sketch) {
  map = sketch.to_plot()
  var standing = copy map.stems
  for cut in Plan.new(map).cuts {
    stem = standing.swap_remove(cut.stump) else panic("it was cut twice")
    expect map.year - stem.year >= map.cutting_age
    for other, _ in standing {
      expect not would_hit(cut.stump, cut.direction, stem.thickness, other)
    }
  }
}

test "no stem lands on an obstacle, whether or not a stem stood there" (sketch: Sketch) {
  map = sketch.to_plot()
  for cut in Plan.new(map).cuts {
    thickness = map.stems[cut.stump].thickness
    for spot in map.obstacles {
      expect not would_hit(cut.stump, cut.direction, thickness, spot)
    }
  }
}

// A fence that's drawn with the keys goes in steps, so its squares join up side to side.
test "no lane slips through a slanting fence" {
  (slope, distance, side) = (each(-1, 1), each(1..9), each(-1, 1))
  var map = Plot.new(2027, 30, 30)
  stump = Spot { x: 30, y: 30 }
  map.put_stem(stump, plot.Stem { year: 2020, thickness: 30 })
  map.mark(stump)
  for along in -20..20 {
    for across in [distance, distance + 1] {
      map.put_obstacle(stump.moved(along, slope * along + side * across))
    }
  }

  // A square of path draws the stem toward each point of the compass in turn.
  for direction in Direction.all {
    var tempted = copy map
    tempted.lay_path(stump.moved(direction.east / 40, direction.south / 40))
    tip = Plan.new(tempted).cuts[0].squares().last() else panic("a lane has squares")
    expect (tip.y - stump.y - slope * (tip.x - stump.x)) * side < distance
  }
}

// The nearest square of path, looking from the north-west, or else the middle of the plot.
fn plain_goal(map: Plot, stump: Spot) -> Spot {
  squares = map.path.keys().sorted_by(spot => (spot.y, spot.x))
  squares.min_by(spot => F64(spot.x - stump.x).hypot(F64(spot.y - stump.y)))
    else Spot { x: map.width, y: map.depth }
}

// The lanes from a stump that aren't stopped by an obstacle or an edge.
fn lanes_with_room(map: Plot, stump: Spot) -> List<Lane> {
  length = length_for(map.stems[stump].thickness)
  lanes = Direction.all.map(direction => Lane { stump, direction, length })
  lanes.filter(way => way.squares().all(spot => has_plain_room(map, spot)))
}

fn stems_in(map: Plot, way: Lane) -> List<Spot> {
  way.squares().filter(spot => map.stems.has(spot))
}

// Takes the walk as given, since that's proved. Each stem is erased from the map as it's cut.
test "the order follows the walk, comes round for stems that waited, and aims at the path" (
  sketch: Sketch,
) {
  var map = sketch.to_plot(), expected = List<Lane>()
  (cuts, walk) = (Plan.new(map).cuts, walking_order(map))
  loop {
    done_before = expected.size
    for stump in walk.filter(spot => map.stems.has(spot)) {
      goal = plain_goal(map, stump)
      clear = lanes_with_room(map, stump).filter(way => stems_in(map, way).is_empty())
      best = clear.max_by(way => {
        way.direction.east * (goal.x - stump.x) + way.direction.south * (goal.y - stump.y)
      }) else continue

      expected.push(best)
      cut_down(edit map, stump)
    }

    if expected.size == done_before { break }
  }

  expect cuts == expected
}

test "a best lane names just the stems that would still be in it, and no lane has fewer" (
  sketch: Sketch,
) {
  plan = Plan.new(sketch.to_plot())
  var left = copy plan.plot
  for cut in plan.cuts { cut_down(edit left, cut.stump) }
  expect plan.blocked() == left.marked.keys().sorted_by(spot => (spot.y, spot.x))
  for stump in plan.blocked().first_items(10) {
    lanes = lanes_with_room(left, stump)
    if plan.best_lane(stump) is some(best) {
      expect lanes.has(best.lane) and best.stems == stems_in(left, best.lane)
      expect lanes.all(other => stems_in(left, other).size >= best.stems.size)
    } else {
      expect lanes.is_empty()
    }
  }
}

test "the plan doesn't depend on which stem was marked first" (sketch: Sketch) {
  map = sketch.to_plot()
  var other = copy map
  other.clear_marks()
  for spot in map.marked.keys().reversed() { other.mark(spot) }
  expect Plan.new(other).cuts == Plan.new(map).cuts
}
