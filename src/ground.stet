// Places on the ground, which is divided into squares half a metre across.
import json { Json }

// Counts squares east and south from the plot's north-west corner.
pub data Spot is Json { x: Int, y: Int }

pub const squares_per_metre = 2

pub fn Spot.moved(self, east: Int, south: Int) -> Spot { Spot { x: @x + east, y: @y + south } }

pub fn Spot.squared_distance(self, other: Spot) -> Int {
  (@x - other.x) * (@x - other.x) + (@y - other.y) * (@y - other.y)
}

pub fn Spot.describe(self) -> Text { "{metres(@x)} m E, {metres(@y)} m S" }

pub fn metres(squares: Int) -> Text { "{F64(squares) / F64(squares_per_metre)}" }

pub fn square_metres(squares: Int) -> Text {
  "{F64(squares) / F64(squares_per_metre * squares_per_metre)} m²"
}

expect square_metres(13) == "3.25 m²"
expect Spot { x: 7, y: 4 }.describe() == "3.5 m E, 2 m S"
