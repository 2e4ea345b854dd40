// The grower's map: the stems that stand in the plot, the hauling path, the obstacles, the clear
// ground around it and the harvest marks.
import json { Json }
import ./clear_ground { ClearGround, closed_edges, left_after, open_edges, reaches }
import ./ground { Spot, squares_per_metre }

// A year is written in full. Taken literally, "24" would make a young stem look very old.
pub type Year = Int where 1000 <= it <= 9999
pub type Millimetres = Int where 1 <= it <= 400  // The thickest bamboo reaches about 360.
pub type Metres = Int where 1 <= it <= 10_000
pub type CuttingAge = Int where 1 <= it <= 99

const usual_cutting_age = 3

// `year` is when it came up as a shoot.
pub data Stem { year: Year, thickness: Millimetres }

// `year` is when it was cut.
pub data Harvested { spot: Spot, stem: Stem, year: Year }

pub table Refusal | message: Str {
  outside         | "That's outside the plot."
  future_year     | "A stem can't be from a later year than the plan."
  on_path         | "That's on the hauling path. Erase it first, with x."
  stem_in_path    | "A stem stands there."
  no_stem         | "There's no stem here to mark."
  too_young       | "That stem is below the cutting age."
  last_year       | "There are no plans after the year 9999."
}

pub type Plot {
  pub readonly year: Year,
  pub readonly width: Metres,
  pub readonly depth: Metres,
  // In the order that they were mapped, so that a new run can go on from the last one.
  pub readonly stems: Map<Spot, Stem>,
  pub readonly path: Set<Spot>,
  // These may share squares with the stems and the path.
  pub readonly obstacles: Set<Spot> = Set(),
  pub readonly cutting_age: CuttingAge,
  pub readonly marked: Set<Spot>,
  pub readonly clear_ground: ClearGround = closed_edges,
  // Only a file from before there was clear ground has this, and `upgrade` takes it away.
  has_open_edges: Bool? = none,
  pub readonly harvested: List<Harvested>,
  // Counts every stem that has been mapped, less those that were erased as mistakes.
  pub readonly mapped: Int,
}
  // **Totals.** Standing and harvested stems add up to the mapped total.
  claim @stems.size + @harvested.size == @mapped
  claim every spot, stem in @stems { is_within(spot, @width, @depth) and stem.year <= @year }
  claim every spot in @path { is_within(spot, @width, @depth) and not @stems.has(spot) }
  claim every spot in @obstacles { is_within(spot, @width, @depth) }
  // **Age.** Only a standing stem that has reached the cutting age is ever marked.
  claim every spot in @marked {
    @stems.get(spot) is some(stem) and stem.year + @cutting_age <= @year
  }
  // **History.** No edit to the map changes its year or the record of harvests.
  claim every method { @year == old @year and @harvested == old @harvested }

// It has no `version`, since the claim below can't be proved of a type with both that and a Map.
pub Plot is Json { is_saved = true }

// **Saving.** A map reads back just as it was written.
claim every map: Plot { json.try_decode<Plot>(json.encode(map)) == map }

fn is_within(spot: Spot, width: Metres, depth: Metres) -> Bool {
  // **Edges.** The whole square, 500 mm across, is on the plot's ground.
  claim result
    == (spot.x >= 0
      and spot.y >= 0
      and (spot.x + 1) * 500 <= width * 1000
      and (spot.y + 1) * 500 <= depth * 1000)

  0 <= spot.x < width * squares_per_metre and 0 <= spot.y < depth * squares_per_metre
}

pub fn Plot.new(year: Year, width: Metres, depth: Metres) -> Plot {
  Plot {
    year,
    width,
    depth,
    stems: Map(),
    path: Set(),
    cutting_age: usual_cutting_age,
    marked: Set(),
    harvested: [],
    mapped: 0,
  }
}

// Gives a map that an earlier version saved its figures. Those that a map already has are kept.
pub fn Plot.upgrade(take self) -> Plot {
  claim identical(result, Plot {
    ..old self,
    clear_ground: result.clear_ground,
    has_open_edges: none,
  })

  claim if old @has_open_edges != true { result.clear_ground == old @clear_ground }
  claim if old @has_open_edges == true and old @clear_ground == closed_edges {
    result.clear_ground == ClearGround { north: 99, east: 99, south: 99, west: 99 }
  }

  is_open = @has_open_edges == true and @clear_ground == closed_edges
  Plot {
    ..self,
    clear_ground: if is_open { open_edges } else { @clear_ground },
    has_open_edges: none,
  }
}

pub fn Plot.columns(self) -> Int { @width * squares_per_metre }
pub fn Plot.rows(self) -> Int { @depth * squares_per_metre }
pub fn Plot.age(self, stem: Stem) -> Int { @year - stem.year }

pub fn Plot.contains(self, spot: Spot) -> Bool {
  claim result == (0 <= spot.x < @columns() and 0 <= spot.y < @rows())

  is_within(spot, @width, @depth)
}

// Whether the whole square, 500 mm across, is in the plot's rectangle once that's grown on each
// side by that side's metres of clear ground. 99 means no limit.
pub spec fn is_on_clear_ground(map: Plot, spot: Spot) -> Bool {
  ClearGround { north, east, south, west } = map.clear_ground
  (north == 99 or spot.y * 500 >= -north * 1000)
    and (east == 99 or (spot.x + 1) * 500 <= (map.width + east) * 1000)
    and (south == 99 or (spot.y + 1) * 500 <= (map.depth + south) * 1000)
    and (west == 99 or spot.x * 500 >= -west * 1000)
}

// Whether a lane may cross this square, once any stem there has been cut.
pub fn Plot.has_room_at(self, spot: Spot) -> Bool {
  claim result == (is_on_clear_ground(self, spot) and not @obstacles.has(spot))
  claim if @obstacles.is_empty() and @clear_ground == closed_edges { result == @contains(spot) }
  claim if @obstacles.is_empty() and @clear_ground == open_edges { result }

  reaches(@clear_ground.north, -spot.y)
    and reaches(@clear_ground.east, spot.x + 1 - @columns())
    and reaches(@clear_ground.south, spot.y + 1 - @rows())
    and reaches(@clear_ground.west, -spot.x)
    and not @obstacles.has(spot)
}

pub fn Plot.is_old_enough(self, stem: Stem) -> Bool {
  claim result == (stem.year + @cutting_age <= @year)

  @age(stem) >= @cutting_age
}

// Ties are settled by place, so that a plan doesn't depend on which way the path was drawn.
pub fn Plot.nearest_path(self, from: Spot) -> Spot? {
  claim if result is some(nearest) {
    @path.has(nearest) and every spot in @path {
      nearest.squared_distance(from) <= spot.squared_distance(from)
    }
  } else {
    @path.is_empty()
  }

  @path.keys().min_by(spot => (spot.squared_distance(from), spot.y, spot.x))
}

// Every other square is as it was, and so are the plot's size and the grower's choices.
spec fn differs_only_at(now: Plot, before: Plot, spot: Spot) -> Bool {
  (now.width, now.depth) == (before.width, before.depth)
    and now.cutting_age == before.cutting_age
    and now.clear_ground == before.clear_ground
    and every other: Spot {
      if other != spot {
        now.stems.get(other) == before.stems.get(other)
          and now.path.has(other) == before.path.has(other)
          and now.obstacles.has(other) == before.obstacles.has(other)
          and now.marked.has(other) == before.marked.has(other)
      }
    }
}

pub spec fn differs_only_in_marks(now: Plot, before: Plot) -> Bool {
  identical(now, Plot { ..before, marked: now.marked })
}

// Maps a new stem, or corrects the one that's there. One that turns out to be too young loses its
// mark.
pub fn Plot.put_stem(edit self, spot: Spot, stem: Stem) {
  claim succeeds == (@contains(spot) and not @path.has(spot) and stem.year <= @year)
  claim if succeeds { @stems.get(spot) == some(stem) } else { identical(self, old self) }
  claim if succeeds {
    @marked.has(spot) == ((old @marked).has(spot) and @is_old_enough(stem))
  }

  claim differs_only_at(self, old self, spot)
    and @path == old @path
    and @obstacles == old @obstacles

  if not @contains(spot) { fail Refusal.outside }
  if @path.has(spot) { fail Refusal.on_path }
  if stem.year > @year { fail Refusal.future_year }
  if not @is_old_enough(stem) { @marked.swap_remove(spot) }
  if not @stems.has(spot) { @mapped += 1 }
  @stems[spot] = stem
}

// The north-west corner stays where it is.
pub fn Plot.resize(edit self, width: Metres, depth: Metres) {
  claim succeeds
    == ((every spot, _ in @stems { is_within(spot, width, depth) })
      and (every spot in @path { is_within(spot, width, depth) })
      and (every spot in @obstacles { is_within(spot, width, depth) }))

  claim identical(
    self,
    if succeeds {
      Plot { ..old self, width, depth, clear_ground: @clear_ground }
    } else {
      old self
    },
  )

  // **Clear ground.** The metres that are added come off the east and south figures.
  claim if succeeds {
    before = old @clear_ground
    (wider, deeper) = (max(width - old @width, 0), max(depth - old @depth, 0))
    (@clear_ground.north, @clear_ground.west) == (before.north, before.west)
      and @clear_ground.east == (if before.east == 99 { 99 } else { max(before.east - wider, 0) })
      and @clear_ground.south
        == (if before.south == 99 { 99 } else { max(before.south - deeper, 0) })
  }

  // Resizing never lets a stem fall further out than it could before, except onto the plot itself.
  claim every spot: Spot {
    if is_on_clear_ground(self, spot) {
      (spot.x < @columns() or is_on_clear_ground(old self, Spot { x: spot.x, y: 0 }))
        and (spot.y < @rows() or is_on_clear_ground(old self, Spot { x: 0, y: spot.y }))
    }
  }

  if not @stems.all((spot, _) => is_within(spot, width, depth)) { fail Refusal.outside }
  if not @path.all(spot => is_within(spot, width, depth)) { fail Refusal.outside }
  if not @obstacles.all(spot => is_within(spot, width, depth)) { fail Refusal.outside }
  @clear_ground.east = left_after(@clear_ground.east, width - @width)
  @clear_ground.south = left_after(@clear_ground.south, depth - @depth)
  (@width, @depth) = (width, depth)
}

pub fn Plot.lay_path(edit self, spot: Spot) {
  claim succeeds == (@contains(spot) and not @stems.has(spot))
  claim if succeeds { @path.has(spot) } else { identical(self, old self) }
  claim differs_only_at(self, old self, spot)
    and @stems == old @stems
    and @obstacles == old @obstacles

  if not @contains(spot) { fail Refusal.outside }
  if @stems.has(spot) { fail Refusal.stem_in_path }
  @path.add(spot)
}

pub fn Plot.put_obstacle(edit self, spot: Spot) {
  claim succeeds == @contains(spot)
  claim if succeeds { @obstacles.has(spot) } else { identical(self, old self) }
  claim identical(self, Plot { ..old self, obstacles: @obstacles })
  claim differs_only_at(self, old self, spot)

  if not @contains(spot) { fail Refusal.outside }
  @obstacles.add(spot)
}

// Takes back something that was mapped by mistake. Where there's an obstacle, only that goes.
pub fn Plot.erase(edit self, spot: Spot) {
  claim if (old @obstacles).has(spot) {
    identical(self, Plot { ..old self, obstacles: @obstacles })
  } else {
    not @stems.has(spot) and not @path.has(spot)
  }

  claim not @obstacles.has(spot) and differs_only_at(self, old self, spot)

  if @obstacles.has(spot) {
    @obstacles.swap_remove(spot)
    return
  }

  if @stems.has(spot) { @mapped -= 1 }
  @stems.retain((other, _) => other != spot)
  @path.swap_remove(spot)
  @marked.swap_remove(spot)
}

pub fn Plot.mark(edit self, spot: Spot) {
  claim succeeds == (@stems.get(spot) is some(stem) and stem.year + @cutting_age <= @year)
  claim if succeeds { @marked.has(spot) }
  claim identical(self, Plot { ..old self, marked: @marked })
  claim differs_only_at(self, old self, spot)

  found = @stems.get(spot) else fail Refusal.no_stem
  if not @is_old_enough(found) { fail Refusal.too_young }
  @marked.add(spot)
}

pub fn Plot.mark_all(edit self, spots: [Spot]) {
  claim succeeds == every spot in spots {
    @stems.get(spot) is some(stem) and stem.year + @cutting_age <= @year
  }

  claim if succeeds {
    every spot: Spot {
      @marked.has(spot) == ((old @marked).has(spot) or spots.has(spot))
    }
  }

  claim differs_only_in_marks(self, old self)

  for spot in spots { @mark(spot) }
}

pub fn Plot.unmark(edit self, spot: Spot) {
  claim not @marked.has(spot) and differs_only_at(self, old self, spot)
  claim identical(self, Plot { ..old self, marked: @marked })

  @marked.swap_remove(spot)
}

pub fn Plot.clear_marks(edit self) {
  claim @marked.is_empty() and identical(self, Plot { ..old self, marked: @marked })

  @marked.clear()
}

// Stems that are now too young lose their marks.
pub fn Plot.set_cutting_age(edit self, age: CuttingAge) {
  claim identical(self, Plot { ..old self, cutting_age: age, marked: @marked })
  claim every spot: Spot {
    @marked.has(spot) == ((old @marked).has(spot) and @stems[spot].year + age <= @year)
  }

  @marked.retain(spot => @year - @stems[spot].year >= age)
  @cutting_age = age
}

pub fn Plot.set_clear_ground(edit self, clear_ground: ClearGround) {
  claim identical(self, Plot { ..old self, clear_ground })

  @clear_ground = clear_ground
}

// The year has gone up by one, and only the stems, the marks and the record of harvests may differ.
pub spec fn is_year_after(next: Plot, last: Plot) -> Bool {
  next.year == last.year + 1
    and (next.width, next.depth) == (last.width, last.depth)
    and next.path == last.path
    and next.obstacles == last.obstacles
    and next.cutting_age == last.cutting_age
    and next.clear_ground == last.clear_ground
    and next.mapped == last.mapped
}

// Earlier harvests are as they were. After them comes each stem that has gone, once, as it was
// mapped and with the year that has ended.
pub spec fn records_harvest(next: Plot, last: Plot) -> Bool {
  next.harvested.starts_with(last.harvested)
    and (every at in last.harvested.size..next.harvested.size {
      record = next.harvested[at]
      record.year == last.year
        and last.stems.get(record.spot) == some(record.stem)
        and not next.stems.has(record.spot)
        and every earlier in last.harvested.size..at { next.harvested[earlier].spot != record.spot }
    })
}

// Records these stems as harvested, and carries the rest into next year with no marks.
pub fn Plot.next_year(self, cut: Set<Spot>) -> Plot {
  proved require every spot in cut { @marked.has(spot) }
  claim succeeds == (@year < 9999)
  claim if succeeds { is_year_after(result, self) and result.marked.is_empty() }
  claim if succeeds {
    every spot: Spot {
      result.stems.get(spot) == if cut.has(spot) { none } else { @stems.get(spot) }
    }
  }

  claim if succeeds { records_harvest(result, self) }

  year = Year.of(@year + 1) else fail Refusal.last_year
  var stems = Map<Spot, Stem>(), harvested = copy @harvested
  for spot, stem in @stems {
    invariant stems.size + harvested.size + _rest.size() == @mapped
    invariant every other: Spot {
      stems.get(other) == if cut.has(other) or _rest.has(other) { none } else { @stems.get(other) }
    }

    invariant every at in @harvested.size..harvested.size {
      record = harvested[at]
      record.year == @year
        and @stems.get(record.spot) == some(record.stem)
        and cut.has(record.spot)
        and not _rest.has(record.spot)
        and every earlier in @harvested.size..at { harvested[earlier].spot != record.spot }
    }

    if cut.has(spot) {
      harvested.push(Harvested { spot, stem, year: @year })
    } else {
      stems[spot] = stem
    }
  }

  Plot { ..self, year, stems, harvested, marked: Set() }
}
