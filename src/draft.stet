// A map and its plan. Planning a large plot takes too long to do at each step of a drawing, so the
// plan may lag until it's told to catch up.
import ./gaps { Gaps }
import ./plan { Plan }
import ./plot { Plot }

// All that follows from a plot. It's kept, and not worked out for each frame.
pub type Outlook { pub readonly plan: Plan, pub readonly gaps: Gaps }
  // A plan depends on its plot alone, and not on the way that the plot was drawn.
  claim identical(@plan, Plan.new(@plan.plot))
  // The gaps that are shown are always those of the plan that's shown.
  claim identical(@gaps, Gaps.new(@plan))

fn Outlook.new(take map: Plot) -> Outlook {
  harvest = Plan.new(map)
  Outlook { gaps: Gaps.new(harvest), plan: harvest }
}

// `newer` is the map, if that's no longer the one that the outlook was made for.
pub type Draft { latest: Frozen<Outlook>, newer: Frozen<Plot>? = none }

pub fn Draft.new(take map: Plot) -> Draft { Draft { latest: Frozen.of(Outlook.new(map)) } }

pub fn Draft.plot(self) -> read Plot {
  if @newer is some(map) { map.value } else { @latest.plan.plot }
}

pub fn Draft.is_plan_behind(self) -> Bool { @newer is not none }

// This may be out of date, so package.stet lets only the screen use it.
pub fn Draft.shown(self) -> read Outlook { @latest.value }

pub fn Draft.outlook(self) -> read Outlook {
  proved require not @is_plan_behind()
  claim identical(result.plan, Plan.new(@plot()))

  @latest.value
}

pub fn Draft.set_plot(edit self, take map: Plot) { @newer = Frozen.of(map) }

pub fn Draft.catch_up(edit self) {
  claim not @is_plan_behind() and identical(@plot(), (old self).plot())

  if @newer.take() is some(map) { @latest = Frozen.of(Outlook.new(map.value)) }
}
