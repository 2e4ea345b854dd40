// The state of the interface, and how a change to the map is made and undone. The parts in app/
// have all else that the user can do. There are no ports here.
part app/edges, app/marking, app/moving, app/stems, app/year_end

import ./clear_ground { closed_edges, open_edges }
import ./clear_ground_form { ClearGroundForm }
import ./lane_marks
import ./draft { Draft, Outlook }
import ./drawing { Drawing }
import ./ground { Spot }
import ./history { History, ToolChange, Tools }
import ./plan { Felled, Plan }
import ./plot { CuttingAge, Plot, Refusal, Stem, Year }
import ./stem_form { StemForm }
import ./suggestions

pub type Notice = quiet | news(Text) | warning(Text)
pub type Dialog = closed | stem(StemForm) | clear_ground(ClearGroundForm) | next_year | help

const usual_thickness = 50

pub type App {
  pub readonly draft: Draft,
  history: History = History.new(),
  pub readonly cursor: Spot = Spot { x: 0, y: 0 },
  // While this is set, the cursor lays path or obstacles wherever it goes.
  pub readonly drawing: Drawing? = none,
  // Neighbours tend to be alike, so a new stem starts from the last one that was mapped.
  last_stem: Stem,
  pub shows_all_lanes: Bool = false,
  pub notice: Notice = :quiet,
  pub dialog: Dialog = :closed,
}

pub fn App.new(take start: Plot) -> App {
  thickness = start.stems.values().last()?.thickness else usual_thickness
  last_stem = Stem { year: start.year, thickness }
  App { draft: Draft.new(start), last_stem }
}

pub fn App.plot(self) -> read Plot { @draft.plot() }
pub fn App.is_plan_behind(self) -> Bool { @draft.is_plan_behind() }
pub fn App.catch_up(edit self) { @draft.catch_up() }

// **Up to date.** Whatever acts on the plan has to let it catch up first.
pub fn App.outlook(self) -> read Outlook {
  proved require not @is_plan_behind()

  @draft.outlook()
}

pub fn App.plan(self) -> read Plan {
  proved require not @is_plan_behind()

  @outlook().plan
}

// Every change but drawing goes through here.
fn App.change_and_plan(
  edit self,
  tools: ToolChange = ToolChange {},
  apply: fn(edit Plot) fails Refusal,
) -> ignorable Bool {
  is_done = @change_without_planning(tools, apply)
  @catch_up()
  is_done
}

// Every change to the map goes through here. One that's refused leaves only a warning.
fn App.change_without_planning(
  edit self,
  tools: ToolChange,
  apply: fn(edit Plot) fails Refusal,
) -> ignorable Bool {
  var changed = copy @plot()
  apply(edit changed) catch refusal {
    @notice = :warning(refusal.message)
    return false
  }

  if changed != @plot() {
    @history.record(@draft, @cursor, tools)
    @draft.set_plot(changed)
  }

  true
}

pub fn App.undo(edit self) {
  claim Plan.new never called

  (spot, tools) = @history.undo(edit @draft) else {
    @notice = :warning("There's nothing to undo.")
    return
  }

  @resume_at(spot, tools)
}

pub fn App.redo(edit self) {
  claim Plan.new never called

  (spot, tools) = @history.redo(edit @draft) else {
    @notice = :warning("There's nothing to redo.")
    return
  }

  @resume_at(spot, tools)
}

// Only a step of what's being drawn leaves a place to draw on from.
fn App.resume_at(edit self, spot: Spot, tools: Tools) {
  @last_stem = tools.last_stem else @last_stem
  if tools.pen is some(pen) and pen.drawing == @drawing {
    @cursor = pen.spot
  } else {
    (@cursor, @drawing) = (spot, none)
  }
}
