// Marking stems for the harvest, and the cutting age that limits it.
part of app

pub fn App.toggle_mark(edit self) {
  spot = @cursor
  if @plot().marked.has(spot) {
    @unmark(spot)
  } else {
    @change_and_plan((edit changed) => changed.mark(spot))
  }
}

// The grower may be working from a printed sheet, whose numbers don't change.
fn App.unmark(edit self, spot: Spot) {
  @catch_up()
  numbered = copy @plan().positions
  @change_and_plan((edit changed) => changed.unmark(spot))
  if numbered.any((other, at) => other != spot and @plan().positions.get(other) != at) {
    @notice = :warning("Unmarked {spot.describe()}. The numbers have changed, so go by places.")
  }
}

// Marks the stems in the best lane of the blocked stem that's under the cursor.
pub fn App.mark_lane(edit self) {
  // **Lane.** The marks are those from before, and the stems in that lane that are old enough.
  claim every spot: Spot {
    @plot().marked.has(spot)
      == ((old self).plot().marked.has(spot)
        or lane_marks.is_old_in_lane(
          (old self).plot(),
          Plan.new((old self).plot()).best_lane(old @cursor),
          spot,
        ))
  }

  claim plot.differs_only_in_marks(@plot(), (old self).plot()) and @cursor == old @cursor

  // It warns just when it marks nothing, and then there's nothing new to undo.
  claim (@notice is :warning(_)) == (@plot().marked == (old self).plot().marked)
  claim if @notice is :warning(_) {
    identical(@plot(), (old self).plot())
      and identical(self, App { ..old self, draft: @draft, notice: @notice })
  }

  @catch_up()
  found = lane_marks.for_stem(@plan(), @cursor) catch reason {
    @notice = :warning(reason.message)
    return
  }

  @mark_all(found.to_mark)
  prove @plot().marked.has(found.to_mark[0]) and not (old self).plot().marked.has(found.to_mark[0])

  // The new marks may be blocked themselves, or open another lane, so only the new plan can tell.
  is_blocked = @plan().is_blocked(@cursor)
  @notice = :news(lane_report(found.to_mark.size, found.too_young.size, is_blocked))
}

fn App.mark_all(edit self, spots: [Spot]) {
  proved require every spot in spots {
    @plot().stems.get(spot) is some(stem) and stem.year + @plot().cutting_age <= @plot().year
  }

  claim every spot: Spot {
    @plot().marked.has(spot) == ((old self).plot().marked.has(spot) or spots.has(spot))
  }

  claim plot.differs_only_in_marks(@plot(), (old self).plot()) and @cursor == old @cursor
  claim not @is_plan_behind()

  @change_and_plan((edit changed) => changed.mark_all(spots))
}

fn lane_report(marked: Int, too_young: Int, is_blocked: Bool) -> Text {
  left = if too_young > 0 { ", but not {too_young} below the cutting age" } else { "" }
  outcome = if is_blocked { "is still blocked" } else { "can now fall" }
  "Marked {marked.with_noun("stem", "stems")}{left}. This stem {outcome}."
}

pub fn App.suggest(edit self) {
  @catch_up()
  chosen = suggestions.suggest(@plan())
  if chosen.is_empty() {
    @notice = :news("Nothing to suggest: the rest are too young, hemmed in or needed by the grove.")
    return
  }

  @notice = :news("Marked {chosen.size.with_noun("stem", "stems")}, the oldest first.")
  @mark_all(chosen)
}

pub fn App.clear_marks(edit self) { @change_and_plan((edit changed) => changed.clear_marks()) }

pub fn App.shift_cutting_age(edit self, years: Int) {
  age = CuttingAge.of(@plot().cutting_age + years) else {
    @notice = :warning("The cutting age can be from 1 to 99 years.")
    return
  }

  marks = @plot().marked.size
  @change_and_plan((edit changed) => changed.set_cutting_age(age))
  @warn_of_lost_marks(marks)
}

fn App.warn_of_lost_marks(edit self, marks_before: Int) {
  lost = marks_before - @plot().marked.size
  if lost > 0 {
    @notice = :warning("Unmarked {lost.with_noun("stem", "stems")} below the cutting age.")
  }
}
