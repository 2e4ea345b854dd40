// The openings that a harvest would leave in the canopy.
import ./ground { Spot, squares_per_metre }
import ./plan { Plan }

// A stem's crown is taken to shade the ground within a metre of it.
const crown_radius = squares_per_metre

// `squares` are shaded now and wouldn't be afterward. Those that touch make one gap, and
// `sizes` counts the squares in each, from the largest down.
pub data Gaps { squares: Set<Spot>, sizes: List<Int> }

pub fn crown(stump: Spot) -> List<Spot> {
  var shaded = List<Spot>()
  for south in -crown_radius..=crown_radius {
    for east in -crown_radius..=crown_radius {
      if east * east + south * south <= crown_radius * crown_radius {
        shaded.push(stump.moved(east, south))
      }
    }
  }

  shaded
}

pub fn Gaps.new(harvest: Plan) -> Gaps {
  var squares = Set<Spot>()
  for cut in harvest.cuts {
    for spot in crown(cut.stump) {
      if harvest.plot.contains(spot) and not stays_shaded(harvest, spot) { squares.add(spot) }
    }
  }

  Gaps { squares, sizes: group_sizes(squares) }
}

fn stays_shaded(harvest: Plan, spot: Spot) -> Bool {
  crown(spot).any(near => harvest.plot.stems.has(near) and not harvest.positions.has(near))
}

fn group_sizes(squares: Set<Spot>) -> List<Int> {
  var sizes = List<Int>(), seen = Set<Spot>()
  for start in squares {
    var waiting: List<Spot> = [start], size = 0
    while waiting.pop() is some(spot) {
      if not squares.has(spot) or seen.has(spot) { continue }
      seen.add(spot)
      size += 1
      for south in -1..=1 {
        for east in -1..=1 { waiting.push(spot.moved(east, south)) }
      }
    }

    if size > 0 { sizes.push(size) }
  }

  sizes.sorted_by(size => -size)
}

pub fn Gaps.largest(self) -> Int { @sizes.first() else 0 }
