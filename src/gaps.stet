// The openings that a harvest would leave in the canopy.
import ./ground { Spot, squares_per_metre }
import ./plan { Plan }

// A stem's crown is taken to shade the ground within a metre of it.
const crown_radius = squares_per_metre

// `squares` are shaded now and wouldn't be afterward. Those that touch make one gap, and
// `sizes` counts the squares in each, from the largest down.
pub data Gaps { squares: Set<Spot>, sizes: List<Int> }

// Whether the middles of two squares, each 500 mm across, are no more than 1,000 mm apart.
pub spec fn is_within_a_metre(a: Spot, b: Spot) -> Bool {
  (east, south) = ((a.x - b.x) * 500, (a.y - b.y) * 500)
  east * east + south * south <= 1000 * 1000
}

pub fn crown(stump: Spot) -> List<Spot> {
  claim every spot: Spot { result.has(spot) == is_within_a_metre(spot, stump) }

  var shaded = List<Spot>()
  for south in -crown_radius..crown_radius + 1 {
    for east in -crown_radius..crown_radius + 1 {
      if east * east + south * south <= crown_radius * crown_radius {
        shaded.push(stump.moved(east, south))
      }
    }
  }

  shaded
}

pub fn Gaps.new(harvest: Plan) -> Gaps {
  // **Gaps.** They're the ground within a metre of a cut, and of no stem that stays.
  claim every spot: Spot {
    result.squares.has(spot) == is_opened(harvest, spot, harvest.cuts.size)
  }

  var squares = Set<Spot>()
  for done, cut in harvest.cuts {
    invariant every spot: Spot { squares.has(spot) == is_opened(harvest, spot, done) }

    shaded = crown(cut.stump)
    for at, spot in shaded {
      invariant every other: Spot {
        squares.has(other)
          == (is_opened(harvest, other, done)
            or (shaded[..at].has(other) and is_bare(harvest, other)))
      }

      if harvest.plot.contains(spot) and not stays_shaded(harvest, spot) { squares.add(spot) }
    }
  }

  Gaps { squares, sizes: group_sizes(squares) }
}

// Whether this is ground that will be bare, under the crown of one of the first `done` cuts.
spec fn is_opened(harvest: Plan, spot: Spot, done: Int) -> Bool {
  is_bare(harvest, spot)
    and any at, cut in harvest.cuts { at < done and is_within_a_metre(spot, cut.stump) }
}

spec fn is_bare(harvest: Plan, spot: Spot) -> Bool {
  harvest.plot.contains(spot) and every stem, _ in harvest.plot.stems {
    harvest.positions.has(stem) or not is_within_a_metre(stem, spot)
  }
}

fn stays_shaded(harvest: Plan, spot: Spot) -> Bool {
  crown(spot).any(near => harvest.plot.stems.has(near) and not harvest.positions.has(near))
}

fn group_sizes(squares: Set<Spot>) -> List<Int> {
  var sizes = List<Int>(), seen = Set<Spot>()
  for start in squares {
    var waiting: List<Spot> = [start], size = 0
    while waiting.pop() is some(spot) {
      if not squares.has(spot) or seen.has(spot) { continue }
      seen.add(spot)
      size += 1
      for south in -1..=1 {
        for east in -1..=1 { waiting.push(spot.moved(east, south)) }
      }
    }

    if size > 0 { sizes.push(size) }
  }

  sizes.sorted_by(size => -size)
}

pub fn Gaps.largest(self) -> Int { @sizes.first() else 0 }
