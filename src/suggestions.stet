// Picks stems that would be good to cut.
import ./gaps
import ./ground { Spot }
import ./plan { Plan }

// Returns more stems to mark, the oldest first, until half of those that are old enough would be
// marked. Each has somewhere to fall, and none is under another marked stem's crown, so that the
// gaps stay small.
pub fn suggest(harvest: Plan) -> List<Spot> {
  // **Age.** No stem below the cutting age is ever suggested.
  claim every spot in result {
    harvest.plot.stems.get(spot) is some(stem)
      and stem.year + harvest.plot.cutting_age <= harvest.plot.year
  }

  map = harvest.plot
  var candidates = map.stems.keys().filter(spot => map.is_old_enough(map.stems[spot]))
  candidates.sort_by(spot => (map.stems[spot].year, -map.stems[spot].thickness, spot.y, spot.x))
  wanted = candidates.size.ceil_div(2) - map.marked.size

  var chosen = List<Spot>(), positions = copy harvest.positions
  for spot in candidates {
    if chosen.size >= wanted { break }
    is_crowded = gaps.crown(spot).any(near => map.marked.has(near) or positions.has(near))
    if is_crowded or not plan.can_fall(map, spot, positions) { continue }
    positions[spot] = positions.size
    chosen.push(spot)
  }

  chosen
}
