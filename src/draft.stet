// A map and its plan. Planning a large plot takes too long to do at each step of a drawing, so the
// plan may lag until it's told to catch up. There are two ways to read it. `outlook` is for acting
// on the plan, and has to be up to date. `for_screen` is for showing it, and needn't be.
import ./gaps { Gaps }
import ./plan { Plan }
import ./plot { Plot }

// All that follows from a plot. It's kept, and not worked out for each frame.
pub type Outlook { pub readonly plan: Plan, pub readonly gaps: Gaps }
  // A plan depends on its plot alone, and not on the way that the plot was drawn.
  claim identical(@plan, Plan.new(@plan.plot))
  // The gaps that are shown are always those of the plan that's shown.
  claim identical(@gaps, Gaps.new(@plan))

fn Outlook.new(take map: Plot) -> Outlook {
  harvest = Plan.new(map)
  Outlook { gaps: Gaps.new(harvest), plan: harvest }
}

pub type Draft {
  // The last outlook that was worked out. It holds the map that it was made for.
  planned: Frozen<Outlook>,
  // The map, if it has changed since then.
  unplanned: Frozen<Plot>? = none,
}

pub fn Draft.new(take map: Plot) -> Draft { Draft { planned: Frozen.of(Outlook.new(map)) } }

pub fn Draft.plot(self) -> read Plot {
  if @unplanned is some(map) { map.value } else { @planned.plan.plot }
}

pub fn Draft.is_plan_behind(self) -> Bool { @unplanned is not none }

pub fn Draft.outlook(self) -> read Outlook {
  proved require not @is_plan_behind()
  claim identical(result.plan, Plan.new(@plot()))

  @planned.value
}

pub fn Draft.set_plot(edit self, take map: Plot) { @unplanned = Frozen.of(map) }

pub fn Draft.catch_up(edit self) {
  claim not @is_plan_behind() and identical(@plot(), (old self).plot())

  if @unplanned.take() is some(map) { @planned = Frozen.of(Outlook.new(map.value)) }
}

// What the screen shows: the map as it is now, with the last plan and gaps that were worked out.
pub data Scene { map: read Plot, last_plan: read Plan, last_gaps: read Gaps, is_plan_behind: Bool }

// The plan in this may be out of date, so package.stet lets only the screen use it.
pub fn Draft.for_screen(self) -> Scene {
  Scene {
    map: @plot(),
    last_plan: @planned.plan,
    last_gaps: @planned.gaps,
    is_plan_behind: @is_plan_behind(),
  }
}

pub fn Scene.blocked_count(self) -> Int { @map.marked.size - @last_plan.cuts.size }
