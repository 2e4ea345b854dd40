// Picks stems that would be good to cut.
import ./gaps
import ./ground { Spot }
import ./plan { Plan }

// Returns more stems to mark, the oldest first, until half of those that are old enough would be
// marked. Each has somewhere to fall, and none is under another marked stem's crown, so that the
// gaps stay small.
pub fn suggest(harvest: Plan) -> List<Spot> {
  // **Age.** No stem below the cutting age is ever suggested.
  claim every spot in result {
    harvest.plot.stems.get(spot) is some(stem)
      and stem.year + harvest.plot.cutting_age <= harvest.plot.year
  }

  // **Share.** A suggestion never takes the marks past half of the old stems, rounded up.
  claim result.is_empty()
    or 2 * (harvest.plot.marked.size + result.size)
      <= harvest.plot.stems.keys()
          .count(spot => harvest.plot.is_old_enough(harvest.plot.stems[spot]))
        + 1

  // **Spacing.** None is within a metre of a marked stem, or of another that's suggested.
  claim is_spread_out(result, harvest.plot.marked)

  map = harvest.plot
  var candidates = map.stems.keys().filter(spot => map.is_old_enough(map.stems[spot]))
  candidates.sort_by(spot => (map.stems[spot].year, -map.stems[spot].thickness, spot.y, spot.x))
  wanted = candidates.size.ceil_div(2) - map.marked.size

  // Each cut may clear a lane for a stem that was passed over, or for one that's marked but
  // blocked. So this goes round until no more can fall, as the plan does.
  var chosen = List<Spot>(), positions = copy harvest.positions
  loop {
    invariant is_spread_out(chosen, map.marked) and every taken in chosen { positions.has(taken) }

    done_before = positions.size
    for spot in candidates {
      invariant is_spread_out(chosen, map.marked) and every taken in chosen { positions.has(taken) }

      if chosen.size >= wanted { return chosen }
      if positions.has(spot) { continue }
      is_new = not map.marked.has(spot)
      if is_new and gaps.crown(spot).any(near => map.marked.has(near) or positions.has(near)) {
        continue
      }

      if not plan.can_fall(map, spot, positions) { continue }
      positions[spot] = positions.size
      if is_new { chosen.push(spot) }
    }

    if positions.size == done_before { return chosen }
  }
}

spec fn is_spread_out(chosen: [Spot], marked: Set<Spot>) -> Bool {
  every at, spot in chosen {
    (every other in marked { not gaps.is_within_a_metre(other, spot) })
      and every earlier in 0..at { not gaps.is_within_a_metre(chosen[earlier], spot) }
  }
}
