// The strip of ground that a stem falls across. It's one square wide.
import ./ground { Spot }
import ./plot { Millimetres }

// A direction's columns are the parts of a step that's `unit` long.
pub const unit = 1000

pub table Direction | label: Str | east: Int | south: Int | arrow: Str {
  n                 | "N"        | 0         | -1000      | "↑"
  nne               | "NNE"      | 383       | -924       | "↑"
  ne                | "NE"       | 707       | -707       | "↗"
  ene               | "ENE"      | 924       | -383       | "→"
  e                 | "E"        | 1000      | 0          | "→"
  ese               | "ESE"      | 924       | 383        | "→"
  se                | "SE"       | 707       | 707        | "↘"
  sse               | "SSE"      | 383       | 924        | "↓"
  s                 | "S"        | 0         | 1000       | "↓"
  ssw               | "SSW"      | -383      | 924        | "↓"
  sw                | "SW"       | -707      | 707        | "↙"
  wsw               | "WSW"      | -924      | 383        | "←"
  w                 | "W"        | -1000     | 0          | "←"
  wnw               | "WNW"      | -924      | -383       | "←"
  nw                | "NW"       | -707      | -707       | "↖"
  nnw               | "NNW"      | -383      | -924       | "↑"
}

// A lane's length, in squares.
pub type Length = Int where 1 <= it <= 106

pub data Lane { stump: Spot, direction: Direction, length: Length }

// Estimates a stem's height from its thickness.
pub fn length_for(thickness: Millimetres) -> Length {
  // It's 3 m plus 125 times the thickness, rounded up to the next 500 mm.
  claim 0 <= result * 500 - (3000 + 125 * thickness) < 500

  6 + thickness.ceil_div(4)
}

// A lane crosses a square if that square's middle is ahead of the stump, and no more than half a
// square to either side of the stem or beyond its tip.
pub spec fn crosses(lane: Lane, spot: Spot) -> Bool {
  (dx, dy) = (spot.x - lane.stump.x, spot.y - lane.stump.y)
  ahead = dx * lane.direction.east + dy * lane.direction.south
  aside = dx * lane.direction.south - dy * lane.direction.east
  0 < ahead <= lane.length * 1000 + 500 and -500 <= aside <= 500
}

fn Lane.has(self, spot: Spot) -> Bool {
  claim result == crosses(self, spot)

  (dx, dy) = (spot.x - @stump.x, spot.y - @stump.y)
  (east, south) = (@direction.east, @direction.south)
  0 < dx * east + dy * south <= @length * unit + unit / 2
    and (dx * south - dy * east).abs() <= unit / 2
}

// Lists the squares that it crosses, from the stump to the tip.
pub fn Lane.squares(self) -> List<Spot> {
  claim every spot: Spot { result.has(spot) == crosses(self, spot) }

  var found = List<Spot>()
  for step in 1..@length + 1 {
    invariant every spot: Spot {
      found.has(spot) == (crosses(self, spot) and steps_to(self, spot) < step)
    }

    (near, far) = @candidates(step)
    if @has(near) { found.push(near) }
    if @has(far) { found.push(far) }
  }

  found
}

// How many columns or rows away a square is, along the axis that the lane mostly follows.
spec fn steps_to(lane: Lane, spot: Spot) -> Int {
  if lane.direction.east.abs() >= lane.direction.south.abs() {
    (spot.x - lane.stump.x) * lane.direction.east.sign()
  } else {
    (spot.y - lane.stump.y) * lane.direction.south.sign()
  }
}

// The two squares that the lane's middle line passes between, that many columns or rows away.
fn Lane.candidates(self, step: Length) -> (Spot, Spot) {
  claim steps_to(self, result.0) == step and steps_to(self, result.1) == step
  claim every spot: Spot {
    if crosses(self, spot) and steps_to(self, spot) == step { spot == result.0 or spot == result.1 }
  }

  (east, south) = (@direction.east, @direction.south)
  if east.abs() >= south.abs() {
    near = @stump.moved(step * east.sign(), (step * south).floor_div(east.abs()))
    (near, near.moved(0, 1))
  } else {
    near = @stump.moved((step * east).floor_div(south.abs()), step * south.sign())
    (near, near.moved(1, 0))
  }
}
