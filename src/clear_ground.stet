// The ground beyond each edge of a plot that stems may fall onto.
import json { Json }
import ./ground { squares_per_metre }

// In whole metres.
pub type Clearance = Int where 0 <= it <= 99

pub const no_limit: Clearance = 99

pub data ClearGround is Json {
  north: Clearance,
  east: Clearance,
  south: Clearance,
  west: Clearance,
}

pub const closed_edges = ClearGround { north: 0, east: 0, south: 0, west: 0 }

pub const open_edges = ClearGround {
  north: no_limit,
  east: no_limit,
  south: no_limit,
  west: no_limit,
}

// Whether a side's clear ground goes out that many squares past its edge.
pub fn reaches(clearance: Clearance, squares: Int) -> Bool {
  clearance == no_limit or squares <= clearance * squares_per_metre
}

// What's left of a side's clear ground once the plot has grown that many metres into it. A plot
// that shrinks gains none, since nobody has said that the ground it gives up is clear.
pub fn left_after(clearance: Clearance, growth: Int) -> Clearance {
  if clearance == no_limit or growth <= 0 { clearance } else { max(clearance - growth, 0) }
}

// Returns none if the edges are all closed or all open.
pub fn ClearGround.describe(self) -> Text? {
  if self == closed_edges or self == open_edges { return none }
  "Clear ground: N {@north} m, E {@east} m, S {@south} m, W {@west} m"
}
