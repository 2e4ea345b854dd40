import ./groves { Sketch, drawn }
import ./plot { Plot, Stem }

fn suggested_columns(picture: Str) -> List<Int> {
  suggest(Plan.new(drawn(picture))).map(spot => spot.x)
}

test "the oldest half is suggested, and the thicker of two that are as old" {
  var map = Plot.new(2027, 30, 30)
  for index, (year, thickness) in [(2024, 60), (2022, 30), (2025, 90), (2019, 20), (2022, 40)] {
    map.put_stem(
      Spot { x: 10 * index, y: 30 },
      Stem { year: plot.Year(year), thickness: plot.Millimetres(thickness) },
    )
  }

  expect suggest(Plan.new(map)).map(spot => spot.x) == [30, 40]
}

test "the grower's own marks count toward the half" {
  expect suggested_columns("o.......X.......o...o...........\n................................")
    == [0]
  expect suggested_columns("o.......X.......\n................").is_empty()
}

test "a stem that's hemmed in or beside a marked one is passed over" {
  expect suggested_columns("oy......o.......\n................") == [8]
  expect suggested_columns("........o.X.......o..o......\n............................") == [18]
}

expect suggested_columns("y.......y.......\n................").is_empty()

test "every suggested stem gets a lane, and no stem loses one" (sketch: Sketch) {
  var map = sketch.to_plot()
  before = Plan.new(map)
  chosen = suggest(before)
  for spot in chosen { map.mark(spot) }
  after = Plan.new(map)
  expect (chosen + before.positions.keys()).all(spot => after.positions.has(spot))
  expect map.marked.size == before.plot.marked.size + chosen.size
}
