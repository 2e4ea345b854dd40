// The state of the interface, and what the user can do to it. There are no ports here.
import ./clear_ground { closed_edges, open_edges }
import ./clear_ground_form { ClearGroundForm }
import ./clearing
import ./draft { Draft, Outlook }
import ./drawing { Drawing }
import ./ground { Spot }
import ./history { History, ToolChange, Tools }
import ./plan { Felled, Plan }
import ./plot { CuttingAge, Plot, Refusal, Stem, Year }
import ./stem_form { StemForm }
import ./suggestions

pub type Notice = quiet | news(Text) | warning(Text)
pub type Dialog = closed | stem(StemForm) | clear_ground(ClearGroundForm) | next_year | help

const usual_thickness = 50

pub type App {
  pub readonly draft: Draft,
  history: History = History.new(),
  pub readonly cursor: Spot = Spot { x: 0, y: 0 },
  // While this is set, the cursor lays path or obstacles wherever it goes.
  pub readonly drawing: Drawing? = none,
  // Neighbours tend to be alike, so a new stem starts from the last one that was mapped.
  last_stem: Stem,
  pub shows_all_lanes: Bool = false,
  pub notice: Notice = :quiet,
  pub dialog: Dialog = :closed,
}

pub fn App.new(take start: Plot) -> App {
  thickness = start.stems.values().last()?.thickness else usual_thickness
  last_stem = Stem { year: start.year, thickness }
  App { draft: Draft.new(start), last_stem }
}

pub fn App.plot(self) -> read Plot { @draft.plot() }
pub fn App.is_plan_behind(self) -> Bool { @draft.is_plan_behind() }
pub fn App.catch_up(edit self) { @draft.catch_up() }

// **Up to date.** Whatever acts on the plan has to let it catch up first.
pub fn App.outlook(self) -> read Outlook {
  proved require not @is_plan_behind()

  @draft.outlook()
}

pub fn App.plan(self) -> read Plan {
  proved require not @is_plan_behind()

  @outlook().plan
}

// Every change but drawing goes through here.
fn App.change_and_plan(
  edit self,
  tools: ToolChange = ToolChange {},
  apply: fn(edit Plot) fails Refusal,
) -> ignorable Bool {
  is_done = @change_without_planning(tools, apply)
  @catch_up()
  is_done
}

// Every change to the map goes through here. One that's refused leaves only a warning.
fn App.change_without_planning(
  edit self,
  tools: ToolChange,
  apply: fn(edit Plot) fails Refusal,
) -> ignorable Bool {
  var changed = copy @plot()
  apply(edit changed) catch refusal {
    @notice = :warning(refusal.message)
    return false
  }

  if changed != @plot() {
    @history.record(@draft, @cursor, tools)
    @draft.set_plot(changed)
  }

  true
}

pub fn App.undo(edit self) {
  claim Plan.new never called

  (spot, tools) = @history.undo(edit @draft) else {
    @notice = :warning("There's nothing to undo.")
    return
  }

  @resume_at(spot, tools)
}

pub fn App.redo(edit self) {
  claim Plan.new never called

  (spot, tools) = @history.redo(edit @draft) else {
    @notice = :warning("There's nothing to redo.")
    return
  }

  @resume_at(spot, tools)
}

// Only a step of what's being drawn leaves a place to draw on from.
fn App.resume_at(edit self, spot: Spot, tools: Tools) {
  @last_stem = tools.last_stem else @last_stem
  if tools.pen is some(pen) and pen.drawing == @drawing {
    @cursor = pen.spot
  } else {
    (@cursor, @drawing) = (spot, none)
  }
}

// Stops at the edge of the plot.
pub fn App.move(edit self, east: Int, south: Int, squares: Int) {
  // These keys are held down, and repeat faster than a large plot can be planned.
  claim Plan.new never called

  start = @cursor
  var passed = List<Spot>()
  for _ in 0..squares {
    next = @cursor.moved(east, south)
    if not @plot().contains(next) { break }
    @cursor = next
    passed.push(next)
  }

  if @drawing is some(drawing) {
    @draw(drawing, passed, ToolChange.of_step(drawing, start, @cursor))
  }
}

pub fn App.toggle_drawing(edit self, drawing: Drawing) {
  if @drawing == drawing { return @stop_drawing() }
  @drawing = drawing
  @draw(drawing, [@cursor], ToolChange {})
}

pub fn App.stop_drawing(edit self) {
  @drawing = none
  @catch_up()
}

fn App.draw(edit self, drawing: Drawing, spots: [Spot], tools: ToolChange) {
  match drawing {
    :path => @lay_path(spots, tools)
    :obstacle => @put_obstacles(spots, tools)
  }
}

fn App.put_obstacles(edit self, spots: [Spot], tools: ToolChange) {
  @change_without_planning(tools, (edit changed) => {
    for spot in spots { changed.put_obstacle(spot) }
  })
}

fn App.lay_path(edit self, spots: [Spot], tools: ToolChange) {
  free = spots.filter(spot => not @plot().stems.has(spot))
  if free.size < spots.size {
    @notice = :warning("The path skips a square where a stem stands.")
  }

  @change_without_planning(tools, (edit changed) => {
    for spot in free { changed.lay_path(spot) }
  })
}

// The stem under the cursor, or else the last one that was mapped.
pub fn App.likely_stem(self) -> Stem { @plot().stems.get(@cursor) else @last_stem }

fn App.put_stem(edit self, stem: Stem) -> ignorable Bool {
  spot = @cursor
  marks = @plot().marked.size
  tools = ToolChange.of_stem(@last_stem, stem)
  is_done = @change_and_plan(tools, (edit changed) => changed.put_stem(spot, stem))
  if is_done { @last_stem = stem }
  @warn_of_lost_marks(marks)
  is_done
}

pub fn App.put_stem_aged(edit self, age: Int) {
  year = Year.of(@plot().year - age) else {
    @notice = :warning("That's before the year 1000.")
    return
  }

  @put_stem(Stem { ..@likely_stem(), year })
}

// The form stays open if it has a mistake.
pub fn App.submit_stem(edit self, form: StemForm) {
  stem = form.to_stem(@likely_stem()) catch mistake {
    @notice = :warning(mistake.message)
    return
  }

  if @put_stem(stem) { @dialog = :closed }
}

pub fn App.erase(edit self) {
  spot = @cursor
  @change_and_plan((edit changed) => changed.erase(spot))
}

pub fn App.toggle_mark(edit self) {
  spot = @cursor
  if @plot().marked.has(spot) {
    @unmark(spot)
  } else {
    @change_and_plan((edit changed) => changed.mark(spot))
  }
}

// The grower may be working from a printed sheet, whose numbers don't change.
fn App.unmark(edit self, spot: Spot) {
  @catch_up()
  numbered = copy @plan().positions
  @change_and_plan((edit changed) => changed.unmark(spot))
  if numbered.any((other, at) => other != spot and @plan().positions.get(other) != at) {
    @notice = :warning("Unmarked {spot.describe()}. The numbers have changed, so go by places.")
  }
}

// Marks the stems in the best lane of the blocked stem that's under the cursor.
pub fn App.mark_lane(edit self) {
  // **Lane.** The marks are those from before, and the stems in that lane that are old enough.
  claim every spot: Spot {
    @plot().marked.has(spot)
      == ((old self).plot().marked.has(spot)
        or clearing.is_old_in_lane(
          (old self).plot(),
          Plan.new((old self).plot()).way_out(old @cursor),
          spot,
        ))
  }

  claim plot.differs_only_in_marks(@plot(), (old self).plot()) and @cursor == old @cursor

  // It warns just when it marks nothing, and then there's nothing new to undo.
  claim (@notice is :warning(_)) == (@plot().marked == (old self).plot().marked)
  claim if @notice is :warning(_) {
    identical(@plot(), (old self).plot())
      and identical(self, App { ..old self, draft: @draft, notice: @notice })
  }

  @catch_up()
  found = clearing.for_stem(@plan(), @cursor) catch reason {
    @notice = :warning(reason.message)
    return
  }

  @mark_all(found.to_mark)
  prove @plot().marked.has(found.to_mark[0]) and not (old self).plot().marked.has(found.to_mark[0])

  // The new marks may be blocked themselves, or open another lane, so only the new plan can tell.
  is_blocked = @plan().is_blocked(@cursor)
  @notice = :news(lane_report(found.to_mark.size, found.too_young.size, is_blocked))
}

fn App.mark_all(edit self, spots: [Spot]) {
  proved require every spot in spots {
    @plot().stems.get(spot) is some(stem) and stem.year + @plot().cutting_age <= @plot().year
  }

  claim every spot: Spot {
    @plot().marked.has(spot) == ((old self).plot().marked.has(spot) or spots.has(spot))
  }

  claim plot.differs_only_in_marks(@plot(), (old self).plot()) and @cursor == old @cursor
  claim not @is_plan_behind()

  @change_and_plan((edit changed) => changed.mark_all(spots))
}

fn lane_report(marked: Int, too_young: Int, is_blocked: Bool) -> Text {
  left = if too_young > 0 { ", but not {too_young} below the cutting age" } else { "" }
  outcome = if is_blocked { "is still blocked" } else { "can now fall" }
  "Marked {marked.with_noun("stem", "stems")}{left}. This stem {outcome}."
}

pub fn App.suggest(edit self) {
  @catch_up()
  chosen = suggestions.suggest(@plan())
  if chosen.is_empty() {
    @notice = :news("Nothing to suggest: the rest are too young, hemmed in or needed by the grove.")
    return
  }

  @notice = :news("Marked {chosen.size.with_noun("stem", "stems")}, the oldest first.")
  @mark_all(chosen)
}

pub fn App.clear_marks(edit self) { @change_and_plan((edit changed) => changed.clear_marks()) }

pub fn App.shift_cutting_age(edit self, years: Int) {
  age = CuttingAge.of(@plot().cutting_age + years) else {
    @notice = :warning("The cutting age can be from 1 to 99 years.")
    return
  }

  marks = @plot().marked.size
  @change_and_plan((edit changed) => changed.set_cutting_age(age))
  @warn_of_lost_marks(marks)
}

fn App.warn_of_lost_marks(edit self, marks_before: Int) {
  lost = marks_before - @plot().marked.size
  if lost > 0 {
    @notice = :warning("Unmarked {lost.with_noun("stem", "stems")} below the cutting age.")
  }
}

pub fn App.toggle_open_edges(edit self) {
  is_open = @plot().clear_ground == closed_edges
  @change_and_plan(
    (edit changed) => changed.set_clear_ground(if is_open { open_edges } else { closed_edges })
  )
  @notice = :news(
    if is_open {
      "Stems may now fall past the edge. Check that the ground there is clear."
    } else {
      "Stems now fall only inside the plot."
    }
  )
}

// The form stays open if it has a mistake.
pub fn App.submit_clear_ground(edit self, form: ClearGroundForm) {
  figures = form.to_clear_ground(@plot().clear_ground) catch mistake {
    @notice = :warning("Give the clear ground to the {mistake.side} in whole metres, from 0 to 99.")
    return
  }

  @change_and_plan((edit changed) => changed.set_clear_ground(figures))
  @dialog = :closed
}

// Moves forward or back through the cuts in their order, and then the blocked stems.
pub fn App.visit_marked(edit self, step: Int) {
  @catch_up()
  stops = @plan().cuts.map(cut => cut.stump) + @plan().blocked()
  if stops.is_empty() {
    @notice = :warning("No stem is marked.")
    return
  }

  next = if stops.find(@cursor) is some(at) { at + step } else { min(step, 0) }
  @cursor = stops[next.floor_mod(stops.size)]
  @stop_drawing()
}

// The box says what would be harvested, so its plan has to be up to date too.
pub fn App.ask_about_next_year(edit self) {
  @catch_up()
  @dialog = :next_year
}

pub fn App.start_next_year(edit self, felled: Felled) {
  @dialog = :closed
  @catch_up()
  ended = @draft
  cut = ended.outlook().plan.stumps(felled).size
  @notice = :news("Harvested {cut.with_noun("stem", "stems")}. The rest are a year older.")
  @change_and_plan((edit changed) => changed = ended.outlook().plan.next_year(felled))
}
