import codec
import sha256
import ./groves { Sketch, cut_down, drawn, has_plain_room }
import ./lane { Direction, Lane, length_for }
import ./plot { Plot, Stem }

fn suggested_columns(picture: Str) -> List<Int> {
  suggest(Plan.new(drawn(picture))).map(spot => spot.x)
}

test "the oldest half is suggested, and the thicker of two that are as old" {
  var map = Plot.new(2027, 30, 30)
  for index, (year, thickness) in [(2024, 60), (2022, 30), (2025, 90), (2019, 20), (2022, 40)] {
    map.put_stem(
      Spot { x: 10 * index, y: 30 },
      Stem { year: plot.Year(year), thickness: plot.Millimetres(thickness) },
    )
  }

  expect suggest(Plan.new(map)).map(spot => spot.x) == [30, 40]
}

test "the grower's own marks count toward the half" {
  expect suggested_columns("o.......X.......o...o...........\n................................")
    == [0]
  expect suggested_columns("o.......X.......\n................").is_empty()
}

test "a stem that's hemmed in or beside a marked one is passed over" {
  expect suggested_columns("oy......o.......\n................") == [8]
  expect suggested_columns("........o.X.......o..o......\n............................") == [18]
}

test "a stem that obstacles leave no room is passed over" {
  expect suggested_columns("o..#....o.......\n...#............") == [8]
}

test "a stem is suggested once another suggestion has cleared its lane" {
  expect suggested_columns("o...o.........yo\n................") == [4, 0]

  // The stem in the middle is marked, and can fall once its neighbour has.
  expect suggested_columns("o..X..o.......yooy\n..................") == [6, 0]
}

expect suggested_columns("y.......y.......\n................").is_empty()

test "every suggested stem gets a lane, and no stem loses one" (sketch: Sketch) {
  var map = sketch.to_plot()
  before = Plan.new(map)
  chosen = suggest(before)
  for spot in chosen { map.mark(spot) }
  after = Plan.new(map)
  expect (chosen + before.positions.keys()).all(spot => after.positions.has(spot))
  expect map.marked.size == before.plot.marked.size + chosen.size
}

// The plan's proved search decides whether a stem could be cut.
fn expect_nothing_missed(take map: Plot) {
  for spot in suggest(Plan.new(map)) { map.mark(spot) }
  old_stems = map.stems.keys().filter(spot => map.year - map.stems[spot].year >= map.cutting_age)
  if map.marked.size * 2 >= old_stems.size { return }

  for spot in old_stems {
    if map.marked.any(mark => mark.squared_distance(spot) <= 4) { continue }
    var tried = copy map
    tried.mark(spot)
    expect Plan.new(tried).is_blocked(spot)
  }
}

test "suggesting stops short of half only if no other stem could be marked and cut" (
  sketch: Sketch,
) {
  expect_nothing_missed(sketch.to_plot())

  // Stems wait for each other most in a grove that's fairly thick and has few marks.
  for crowding in [20, 30, 40] {
    expect_nothing_missed(Sketch { ..sketch, crowding, marking: sketch.marking / 8 }.to_plot())
  }
}

fn has_clear_lane(map: Plot, stump: Spot) -> Bool {
  length = length_for(map.stems[stump].thickness)
  Direction.all.any(direction => {
    squares = Lane { stump, direction, length }.squares()
    squares.all(spot => has_plain_room(map, spot) and not map.stems.has(spot))
  })
}

// `left` is the plot once every marked or suggested stem that could fall so far is gone.
test "suggesting takes the oldest stems that can fall and aren't crowded, until half are marked" (
  sketch: Sketch,
) {
  harvest = Plan.new(sketch.to_plot())
  map = harvest.plot
  var left = copy map, expected = List<Spot>()
  for cut in harvest.cuts { cut_down(edit left, cut.stump) }

  old_stems = map.stems.entry_list().filter(each => map.year - each.value.year >= map.cutting_age)
  oldest_first =
    old_stems.sorted_by(each => (each.value.year, -each.value.thickness, each.key.y, each.key.x))
  loop {
    standing = left.stems.size
    for next in oldest_first.filter(each => left.stems.has(each.key)) {
      (spot, marks) = (next.key, map.marked.keys() + expected)
      if marks.size * 2 >= old_stems.size { break }
      if not has_clear_lane(left, spot) { continue }
      if not map.marked.has(spot) {
        if marks.any(mark => F64(mark.x - spot.x).hypot(F64(mark.y - spot.y)) < 2.01) { continue }
        expected.push(spot)
      }

      cut_down(edit left, spot)
    }

    if left.stems.size == standing { break }
  }

  expect suggest(harvest) == expected
}

// Each cut, each blocked stem's best lane and each suggestion, on a hundred plots.
fn digest_of_plans(edges: groves.Edges) -> Text {
  var choices = ""
  for seed in 0..100 {
    sketch = Sketch {
      seed: u64(seed),
      crowding: 3 + seed % 40,
      marking: seed * 7 % 60,
      cutting_age: 1 + seed % 7,
      path: groves.PathShape.all[seed % 3],
      edges,
      obstacles: :missing,
    }

    harvest = Plan.new(sketch.to_plot())
    best_lanes = harvest.blocked().filter_map(stump => harvest.best_lane(stump)?.lane)
    choices.add("{harvest.cuts} {best_lanes} {suggest(harvest)}\n")
  }

  codec.hex(sha256.sha256(choices)[..8])
}

// These digests come from the program as it was before it had obstacles or clear ground.
test "a map whose edges are all closed or all open gets the plan and suggestions that it always did" {
  expect digest_of_plans(:closed) == "50cd3adc100bf3b0"
  expect digest_of_plans(:open) == "95de44c421fb99b1"
}
