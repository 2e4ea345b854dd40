// The cutting order for a plot's marked stems, and the lane that each one falls along.
//
// A cut can only open lanes, and never closes one. So going round the marked stems until no more of
// them can fall takes every stem that any order could.
import ./ground { Spot }
import ./lane { Direction, Lane, crosses, length_for }
import ./plot { Plot, is_on_clear_ground }

// A plan holds the plot that it was made for, so the two can't drift apart. `positions` finds a
// stem's place in `cuts`.
pub type Plan {
  pub readonly plot: Plot,
  pub readonly cuts: List<Lane>,
  pub readonly positions: Map<Spot, Size>,
}
  claim is_indexed(@cuts, @positions)
  // **Age.** Only marked stems are cut, and none is below the cutting age.
  claim every cut in @cuts {
    @plot.marked.has(cut.stump)
      and @plot.stems.get(cut.stump) is some(stem)
      and stem.year + @plot.cutting_age <= @plot.year
  }
  // **Lanes.** Each is as long as its stem, and crosses only stems that were cut before it.
  claim every at, cut in @cuts {
    is_full_length(@plot, cut) and is_clear_at(@plot, cut, @positions, at)
  }
  // **Room.** No lane crosses an obstacle or goes beyond the clear ground, whatever has been cut.
  claim every cut in @cuts { has_room(@plot, cut) }
  // **Nothing is left out needlessly.** A marked stem stays only if it would still have nowhere to
  // fall after every cut.
  claim every spot in @plot.marked {
    @positions.has(spot) or is_hemmed_in(@plot, spot, @positions, @cuts.size)
  }

// This also says that no stem is cut twice.
spec fn is_indexed(cuts: [Lane], positions: Map<Spot, Size>) -> Bool {
  positions.size == cuts.size
    and (every at, cut in cuts {
      positions.get(cut.stump) is some(position) and position == at
    })
    and (every spot, at in positions { at < cuts.size and cuts[at].stump == spot })
}

spec fn is_full_length(map: Plot, cut: Lane) -> Bool {
  map.stems.get(cut.stump) is some(stem) and cut.length == length_for(stem.thickness)
}

spec fn has_room(map: Plot, cut: Lane) -> Bool {
  every spot: Spot {
    if crosses(cut, spot) {
      is_on_clear_ground(map, spot) and not map.obstacles.has(spot)
    }
  }
}

// Whether a stem could fall along the lane once `done` cuts have been made.
spec fn is_clear_at(map: Plot, cut: Lane, positions: Map<Spot, Size>, done: Int) -> Bool {
  every spot: Spot {
    if crosses(cut, spot) {
      is_on_clear_ground(map, spot)
        and not map.obstacles.has(spot)
        and (not map.stems.has(spot) or (positions.get(spot) is some(at) and at < done))
    }
  }
}

spec fn is_hemmed_in(map: Plot, stump: Spot, positions: Map<Spot, Size>, done: Int) -> Bool {
  map.stems.get(stump) is some(stem) and every direction: Direction {
    not is_clear_at(
      map,
      Lane { stump, direction, length: length_for(stem.thickness) },
      positions,
      done,
    )
  }
}

pub fn Plan.new(take map: Plot) -> Plan {
  claim identical(result.plot, map)

  var cuts = List<Lane>(), positions = Map<Spot, Size>()
  round = walking_order(map)
  loop {
    invariant is_indexed(cuts, positions)
    invariant every at, cut in cuts {
      map.marked.has(cut.stump)
        and is_full_length(map, cut)
        and is_clear_at(map, cut, positions, at)
    }

    done_before = cuts.size
    for index, stump in round {
      invariant is_indexed(cuts, positions) and cuts.size >= done_before
      invariant every at, cut in cuts {
        map.marked.has(cut.stump)
          and is_full_length(map, cut)
          and is_clear_at(map, cut, positions, at)
      }

      invariant if cuts.size == done_before {
        every spot in round[..index] {
          positions.has(spot) or is_hemmed_in(map, spot, positions, cuts.size)
        }
      }

      if positions.has(stump) { continue }
      chosen = lane_toward_path(map, stump, positions) else continue
      positions[stump] = cuts.size
      cuts.push(chosen)
    }

    if cuts.size == done_before { return Plan { plot: map, cuts, positions } }
  }
}

// Of the clear lanes, returns the one that points most nearly at the hauling path.
fn lane_toward_path(map: Plot, stump: Spot, positions: Map<Spot, Size>) -> Lane? {
  require map.stems.has(stump)
  proved require every _, at in positions { at < positions.size }
  claim if result is some(cut) {
    cut.stump == stump
      and is_full_length(map, cut)
      and is_clear_at(map, cut, positions, positions.size)
  } else {
    is_hemmed_in(map, stump, positions, positions.size)
  }

  claim if result is some(cut) { is_aimed_at_path(map, cut, positions) }

  length = length_for(map.stems[stump].thickness)
  clear =
    Direction.all.filter(direction => is_clear(map, Lane { stump, direction, length }, positions))
  if clear.is_empty() { return none }

  goal = haul_goal(map, stump)
  direction =
    try clear.max_by(way => way.east * (goal.x - stump.x) + way.south * (goal.y - stump.y))
  Lane { stump, direction, length }
}

// Whether no clear lane from the same stump points more nearly at the hauling path.
spec fn is_aimed_at_path(map: Plot, cut: Lane, positions: Map<Spot, Size>) -> Bool {
  goal = haul_goal(map, cut.stump)
  (east, south) = (goal.x - cut.stump.x, goal.y - cut.stump.y)
  every direction: Direction {
    if is_clear_at(map, Lane { ..cut, direction }, positions, positions.size) {
      direction.east * east + direction.south * south
        <= cut.direction.east * east + cut.direction.south * south
    }
  }
}

// Whether a stem has a clear lane once those in `positions` have been cut.
pub fn can_fall(map: Plot, stump: Spot, positions: Map<Spot, Size>) -> Bool {
  require map.stems.has(stump)
  claim if every _, at in positions { at < positions.size } {
    result == not is_hemmed_in(map, stump, positions, positions.size)
  }

  length = length_for(map.stems[stump].thickness)
  Direction.all.any(direction => is_clear(map, Lane { stump, direction, length }, positions))
}

fn is_clear(map: Plot, cut: Lane, positions: Map<Spot, Size>) -> Bool {
  claim if every _, at in positions { at < positions.size } {
    result == is_clear_at(map, cut, positions, positions.size)
  }

  cut.squares().all(spot => {
    map.has_room_at(spot) and (not map.stems.has(spot) or positions.has(spot))
  })
}

// Until there's a path, stems fall toward the middle of the plot, where there's most room.
fn haul_goal(map: Plot, stump: Spot) -> Spot {
  map.nearest_path(stump) else Spot { x: map.columns() / 2, y: map.rows() / 2 }
}

// Starts with the marked stem that's nearest the path, and always walks on to the nearest of the
// rest.
fn walking_order(map: Plot) -> List<Spot> {
  claim every spot: Spot { result.has(spot) == map.marked.has(spot) }
  claim every spot in result {
    result[0].squared_distance(haul_goal(map, result[0]))
      <= spot.squared_distance(haul_goal(map, spot))
  }

  // **Walk.** No stem that's still to come is nearer than the next one.
  claim walks_to_nearest(result, result.size)

  // Ties are settled by place, so that the order doesn't depend on which stem was marked first.
  var spots = map.marked.keys()
  spots.sort_by(spot => (spot.squared_distance(haul_goal(map, spot)), spot.y, spot.x))
  for next in 1..spots.size {
    invariant walks_to_nearest(spots, next)

    here = spots[next - 1]
    nearest = spots[next..].find_min_by(spot => spot.squared_distance(here)) else break
    spots.swap(next, next + nearest)
  }

  spots
}

// Whether each of the first `count` stops, after the start, is the nearest of those that were left.
spec fn walks_to_nearest(stops: [Spot], count: Int) -> Bool {
  every next in 1..min(count, stops.size) {
    every later in next..stops.size {
      stops[next].squared_distance(stops[next - 1])
        <= stops[later].squared_distance(stops[next - 1])
    }
  }
}

// Whether this stem is marked, but has nowhere to fall.
pub fn Plan.is_blocked(self, spot: Spot) -> Bool {
  @plot.marked.has(spot) and not @positions.has(spot)
}

pub fn Plan.blocked(self) -> List<Spot> {
  @plot.marked.keys().filter(spot => @is_blocked(spot)).sorted_by(spot => (spot.y, spot.x))
}

// A lane that a blocked stem could take, if these stems were cut as well.
pub data BestLane { lane: Lane, stems: List<Spot> }

// Returns the lane of a blocked stem that has the fewest stems in it, or none if every lane would
// meet an obstacle or leave the clear ground.
pub fn Plan.best_lane(self, stump: Spot) -> BestLane? {
  claim if result is some(best) {
    best.lane.stump == stump and is_full_length(@plot, best.lane) and has_room(@plot, best.lane)
  } else {
    not @is_blocked(stump) or every direction: Direction {
      not has_room(@plot, Lane {
        stump,
        direction,
        length: length_for(@plot.stems[stump].thickness),
      })
    }
  }

  claim if result is some(best) { @is_blocked(stump) and names_its_stems(self, best) }

  if not @is_blocked(stump) { return none }
  length = length_for(@plot.stems[stump].thickness)
  var ways = List<BestLane>()
  for tried, direction in Direction.all {
    invariant every found in ways {
      found.lane.stump == stump and found.lane.length == length and has_room(@plot, found.lane)
    }

    invariant every found in ways { names_its_stems(self, found) }
    invariant if ways.is_empty() {
      every earlier in Direction.all[..tried] {
        not has_room(@plot, Lane { stump, direction: earlier, length })
      }
    }

    way = Lane { stump, direction, length }
    squares = way.squares()
    if not squares.all(spot => @plot.has_room_at(spot)) { continue }
    stems = squares.filter(spot => @plot.stems.has(spot) and not @positions.has(spot))
    ways.push(BestLane { lane: way, stems })
  }

  ways.min_by(way => way.stems.size)
}

// Whether it lists just the stems that would still stand in its lane after every cut.
spec fn names_its_stems(harvest: Plan, best: BestLane) -> Bool {
  every spot: Spot {
    best.stems.has(spot)
      == (crosses(best.lane, spot)
        and harvest.plot.stems.has(spot)
        and not harvest.positions.has(spot))
  }
}

// Which stems the grower brought down: those in the cutting order, or the blocked ones as well.
pub type Felled = planned | marked

pub fn Plan.stumps(self, felled: Felled) -> Set<Spot> {
  match felled {
    :planned => Set.of(@positions.keys())
    :marked => @plot.marked
  }
}

// The plot as it will be next year, once those stems are harvested.
pub fn Plan.next_year(self, felled: Felled) -> Plot {
  claim succeeds == (@plot.year < 9999)

  // **Next year.** The stems that the grower chose are gone, and every other stands as it was
  // mapped.
  claim if succeeds {
    every spot: Spot {
      is_chosen = if felled is :planned { @positions.has(spot) } else { @plot.marked.has(spot) }
      result.stems.get(spot) == if is_chosen { none } else { @plot.stems.get(spot) }
    }
  }

  // **Choices.** The cutting age, the clear ground, the path and the obstacles carry over, and the
  // marks don't.
  claim if succeeds {
    plot.is_year_after(result, @plot) and result.marked.is_empty()
  }

  // **History.** This year's cuts are added to the record, and no earlier harvest changes.
  claim if succeeds { plot.records_harvest(result, @plot) }

  @plot.next_year(@stumps(felled))
}
