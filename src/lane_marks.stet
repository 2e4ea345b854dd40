// Picks the stems that `a` marks in a blocked stem's best lane.
import ./ground { Spot }
import ./lane { crosses }
import ./plan { Plan, BestLane }
import ./plot { Plot }

// The lane's unmarked stems. Those below the cutting age have to stay, even though they're in the
// way.
pub data LaneMarks { to_mark: List<Spot>, too_young: List<Spot> }

pub table NothingToMark | message: Str {
  not_blocked           | "There's no blocked stem here, so there's no lane to clear."
  no_lane               | "This stem has no lane to clear. Obstacles or edges leave it no room."
  all_marked            | "Every stem in this lane is marked already."
  only_young            | "Every unmarked stem in this lane is below the cutting age."
}

// Whether there's a best lane, and it crosses a stem at `spot` that's old enough to cut.
pub spec fn is_old_in_lane(map: Plot, found: BestLane?, spot: Spot) -> Bool {
  found is some(best)
    and crosses(best.lane, spot)
    and map.stems.get(spot) is some(stem)
    and stem.year + map.cutting_age <= map.year
}

pub fn for_stem(harvest: Plan, stump: Spot) -> LaneMarks {
  claim if succeeds { not result.to_mark.is_empty() }
  claim every spot: Spot {
    (succeeds and result.to_mark.has(spot))
      == (is_old_in_lane(harvest.plot, harvest.best_lane(stump), spot)
        and not harvest.plot.marked.has(spot))
  }

  map = harvest.plot
  if not harvest.is_blocked(stump) { fail NothingToMark.not_blocked }
  best = harvest.best_lane(stump) else fail NothingToMark.no_lane
  unmarked = best.stems.filter(spot => not map.marked.has(spot))
  if unmarked.is_empty() { fail NothingToMark.all_marked }
  to_mark = unmarked.filter(spot => map.is_old_enough(map.stems[spot]))
  if to_mark.is_empty() { fail NothingToMark.only_young }
  LaneMarks { to_mark, too_young: unmarked.filter(spot => not map.is_old_enough(map.stems[spot])) }
}
