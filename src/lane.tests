const origin = Spot { x: 0, y: 0 }

fn offsets(direction: Direction, length: Length) -> List<(Int, Int)> {
  Lane { stump: origin, direction, length }.squares().map(spot => (spot.x, spot.y))
}

expect offsets(:n, 3) == [(0, -1), (0, -2), (0, -3)]
expect offsets(:sw, 3) == [(-1, 1), (-2, 2)]
expect offsets(:ese, 5) == [(1, 0), (2, 1), (3, 1), (4, 2), (5, 2)]
expect [1, 60, 61, 400].map(thickness => length_for(thickness)) == [7, 21, 22, 106]

test "each direction points where its name says" {
  names = "N NNE NE ENE E ESE SE SSE S SSW SW WSW W WNW NW NNW".words().list()
  for point, direction in Direction.all {
    angle = (22.5 * F64(point)).to_radians()
    expect direction.label == names[point]
    expect F64(direction.east) == (angle.sin() * F64(unit)).round()
    expect F64(direction.south) == (-angle.cos() * F64(unit)).round()
  }
}

// There are only eight arrows, so a direction that's between two may take either.
test "each direction's arrow is within one point of the compass" {
  direction = each(Direction.all)
  arrow = "↑ ↗ → ↘ ↓ ↙ ← ↖".words().list().find(direction.arrow) else panic("it isn't an arrow")
  expect (2 * arrow - Int(direction)).floor_mod(16) is 0 | 1 | 15
}

test "a lane has no holes that a stem could stand in unnoticed" {
  var last = origin
  for spot in Lane { stump: origin, direction: each(Direction.all), length: 106 }.squares() {
    expect max((spot.x - last.x).abs(), (spot.y - last.y).abs()) == 1
    last = spot
  }

  expect last.x * last.x + last.y * last.y >= 104 * 104
}
