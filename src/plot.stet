// The grower's map: the stems that stand in the plot, and the hauling path.
import ./ground { Spot, squares_per_metre }

pub type Year = Int where 1 <= it <= 9999
pub type Millimetres = Int where 1 <= it <= 400  // The thickest bamboo reaches about 360.
pub type Metres = Int where 1 <= it <= 10_000

// `year` is when it came up as a shoot.
pub data Stem { year: Year, thickness: Millimetres }

pub table Refusal | message: Str {
  outside         | "That's outside the plot."
  future_year     | "A stem can't be from a later year than the plan."
  on_path         | "That's on the hauling path. Erase it first, with x."
  stem_in_path    | "A stem stands there."
}

pub type Plot {
  pub readonly year: Year,
  pub readonly width: Metres,
  pub readonly depth: Metres,
  pub readonly stems: Map<Spot, Stem>,
  pub readonly path: Set<Spot>,
}
  claim every spot, stem in @stems { is_within(spot, @width, @depth) and stem.year <= @year }
  claim every spot in @path { is_within(spot, @width, @depth) and not @stems.has(spot) }

fn is_within(spot: Spot, width: Metres, depth: Metres) -> Bool {
  0 <= spot.x < width * squares_per_metre and 0 <= spot.y < depth * squares_per_metre
}

pub fn Plot.new(year: Year, width: Metres, depth: Metres) -> Plot {
  Plot { year, width, depth, stems: Map(), path: Set() }
}

pub fn Plot.columns(self) -> Int { @width * squares_per_metre }
pub fn Plot.rows(self) -> Int { @depth * squares_per_metre }
pub fn Plot.contains(self, spot: Spot) -> Bool { is_within(spot, @width, @depth) }
pub fn Plot.age(self, stem: Stem) -> Int { @year - stem.year }

// Maps a new stem, or corrects the one that's there.
pub fn Plot.put_stem(edit self, spot: Spot, stem: Stem) {
  claim if succeeds { @stems.get(spot) == some(stem) } else { identical(self, old self) }
  claim every other: Spot {
    other == spot or @stems.get(other) == (old @stems).get(other)
  }

  if not @contains(spot) { fail Refusal.outside }
  if @path.has(spot) { fail Refusal.on_path }
  if stem.year > @year { fail Refusal.future_year }
  @stems[spot] = stem
}

pub fn Plot.lay_path(edit self, spot: Spot) {
  if not @contains(spot) { fail Refusal.outside }
  if @stems.has(spot) { fail Refusal.stem_in_path }
  @path.add(spot)
}

// Takes back something that was mapped by mistake.
pub fn Plot.erase(edit self, spot: Spot) {
  claim not @stems.has(spot)
  claim every other: Spot {
    other == spot or @stems.get(other) == (old @stems).get(other)
  }

  @stems.swap_remove(spot)
  @path.swap_remove(spot)
}
