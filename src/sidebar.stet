// The figures beside the map.
import extra/term_ui as ui
import extra/tui { Frame, Style }
import ./app { App }
import ./ground { Spot, metres, square_metres }
import ./plan { Plan }
import ./plot { Plot }

const width = 30

pub fn show(state: App) {
  ui.column(width: :fixed(width), () => {
    ui.panel("{state.plot().mapped.with_noun("stem", "stems")} mapped", () => totals(state.plot()))
    ui.panel("Harvest at age {state.plot().cutting_age} and up", () => harvest(state))

    // A blocked stem takes three lines, so an obstacle under it needs one more.
    needs_line = state.plot().obstacles.has(state.cursor)
      and state.current.shown().plan.is_blocked(state.cursor)
    ui.panel(
      state.cursor.describe(),
      height: :fixed(if needs_line { 6 } else { 5 }),
      () => under_cursor(state),
    )
    ui.panel(
      "Cutting order",
      height: :fill,
      () => ui.canvas((edit frame) => draw_order(edit frame, state)),
    )
  })
}

fn figure(name: Str, value: Str) {
  ui.row(() => {
    ui.label(name, width: :fill)
    ui.label(value)
  })
}

fn totals(map: Plot) {
  figure("Standing", "{map.stems.size}")
  figure("Harvested so far", "{map.harvested.size}")
}

fn harvest(state: App) {
  map = state.plot()
  figure("Old enough", "{map.stems.count((_, stem) => map.is_old_enough(stem))}")
  figure("To cut", "{state.current.shown().plan.cuts.size}")
  figure("Marked but blocked", "{map.marked.size - state.current.shown().plan.cuts.size}")
  opened = state.current.shown().gaps
  figure("Opens {opened.sizes.size.with_noun("gap", "gaps")}", square_metres(opened.squares.size))
  figure("Largest gap", square_metres(opened.largest()))
}

fn under_cursor(state: App) {
  (map, current, spot) = (state.plot(), state.current.shown().plan, state.cursor)
  if map.obstacles.has(spot) { ui.label("Obstacle") }
  if map.path.has(spot) { return ui.label("Hauling path") }
  stem = map.stems.get(spot) else {
    if not map.obstacles.has(spot) { ui.label("Open ground") }
    return
  }

  ui.label("{stem.year}, age {map.age(stem)}, {stem.thickness} mm")
  if state.is_plan_behind() and map.marked.has(spot) {
    ui.label("Marked")
  } else if current.positions.get(spot) is some(at) {
    cut = current.cuts[at]
    ui.label("Cut {at + 1}: falls {cut.direction.label}, {metres(cut.length)} m")
  } else if current.is_blocked(spot) {
    ui.text(why_blocked(current, spot), style: Style { color: :red })
  } else {
    ui.label(if map.is_old_enough(stem) { "Old enough to cut" } else { "Too young to cut" })
  }
}

fn why_blocked(current: Plan, spot: Spot) -> Text {
  way = current.way_out(spot) else return "Blocked. Obstacles or edges leave it no room."
  "Blocked. Its best lane, {way.lane.direction.label}, has {way.stems.size.with_noun("stem", "stems")} in it."
}

// Scrolls to the cut that's under the cursor.
fn draw_order(edit frame: Frame, state: App) {
  cuts = state.current.shown().plan.cuts
  chosen = state.current.shown().plan.positions.get(state.cursor)
  shown = min(frame.rows, cuts.size)
  first = ((chosen else 0) - shown / 2).clamp(0, cuts.size - shown)
  for row, cut in cuts[first..first + shown] {
    number = "{first + row + 1}".pad_start(3)
    start = "{number} {cut.direction.label.pad_end(3)} "
    line = start + place_within(cut.stump, frame.columns - start.size)
    frame.put(0, row, line, Style { reverse: chosen == some(first + row) })
  }
}

// Leaves out the units if there's no room for them, as on a large plot.
fn place_within(spot: Spot, columns: Int) -> Text {
  full = spot.describe()
  if full.size <= columns { full } else { "{metres(spot.x)}E {metres(spot.y)}S" }
}
