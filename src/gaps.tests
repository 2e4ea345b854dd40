import ./groves { Sketch, drawn }

fn sizes(picture: Str) -> List<Int> { Gaps.new(Plan.new(drawn(picture))).sizes }

test "a cut opens the ground that no other crown covers" {
  expect sizes("""
    X...................
    ....................
    ..........X.........
    ....................
    ....................
    ....................
    """)
    == [13, 6]
  expect sizes("""
    ..........Xy........
    ....................
    """)
    == [2]
}

test "an obstacle neither shades the ground nor takes from a gap" {
  expect sizes("X...........\n#...........") == [5]
}

test "neighbouring cuts open one gap" { expect sizes("X..X............\n................") == [11] }

// Merges each square with all the groups that it touches, even at a corner.
fn plain_sizes(squares: Set<Spot>) -> List<Int> {
  var groups = List<List<Spot>>()
  for spot in squares {
    var merged: List<Spot> = [spot], apart = List<List<Spot>>()
    for group in groups {
      is_touching =
        group.any(other => (other.x - spot.x).abs() <= 1 and (other.y - spot.y).abs() <= 1)
      if is_touching { merged.extend(group) } else { apart.push(group) }
    }

    groups = apart + [merged]
  }

  groups.map(group => Int(group.size)).sorted().reversed()
}

test "a blocked stem opens no gap" { expect sizes("X.\n..").is_empty() }

test "the gaps are the squares that lose all their shade" (sketch: Sketch) {
  harvest = Plan.new(sketch.to_plot())
  found = Gaps.new(harvest)
  cut = harvest.cuts.map(each => each.stump)
  var count = 0
  for y in 0..harvest.plot.rows() {
    for x in 0..harvest.plot.columns() {
      shading =
        harvest.plot.stems.keys().filter(stem => F64(stem.x - x).hypot(F64(stem.y - y)) < 2.01)
      is_opened = not shading.is_empty() and shading.all(stem => cut.has(stem))
      expect found.squares.has(Spot { x, y }) == is_opened
      if is_opened { count += 1 }
    }
  }

  expect found.sizes.sum() == count
  expect found.sizes == plain_sizes(found.squares) and found.largest() == (found.sizes.max() else 0)
}
