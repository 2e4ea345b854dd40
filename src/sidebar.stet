// The figures beside the map.
import extra/term_ui as ui
import extra/tui { Frame, Style }
import ./app { App }
import ./draft { Scene }
import ./ground { Spot, metres, square_metres }
import ./plan { Plan }
import ./plot { Plot }

const width = 30

pub fn show(state: App) {
  (scene, cursor) = (state.draft.for_screen(), state.cursor)
  ui.column(width: :fixed(width), () => {
    ui.panel("{scene.map.mapped.with_noun("stem", "stems")} mapped", () => totals(scene.map))
    ui.panel("Harvest at age {scene.map.cutting_age} and up", () => harvest(scene))

    // A blocked stem takes three lines, so an obstacle under it needs one more.
    needs_line = scene.map.obstacles.has(cursor) and scene.last_plan.is_blocked(cursor)
    ui.panel(
      cursor.describe(),
      height: :fixed(if needs_line { 6 } else { 5 }),
      () => under_cursor(scene, cursor),
    )
    ui.panel(
      "Cutting order",
      height: :fill,
      () => ui.canvas((edit frame) => draw_order(edit frame, scene.last_plan, cursor)),
    )
  })
}

fn figure(name: Str, value: Str) {
  ui.row(() => {
    ui.label(name, width: :fill)
    ui.label(value)
  })
}

fn totals(map: Plot) {
  figure("Standing", "{map.stems.size}")
  figure("Harvested so far", "{map.harvested.size}")
}

fn harvest(scene: Scene) {
  (map, opened) = (scene.map, scene.last_gaps)
  figure("Old enough", "{map.stems.count((_, stem) => map.is_old_enough(stem))}")
  figure("To cut", "{scene.last_plan.cuts.size}")
  figure("Marked but blocked", "{scene.blocked_count()}")
  figure("Opens {opened.sizes.size.with_noun("gap", "gaps")}", square_metres(opened.squares.size))
  figure("Largest gap", square_metres(opened.largest()))
}

fn under_cursor(scene: Scene, spot: Spot) {
  (map, last_plan) = (scene.map, scene.last_plan)
  if map.obstacles.has(spot) { ui.label("Obstacle") }
  if map.path.has(spot) { return ui.label("Hauling path") }
  stem = map.stems.get(spot) else {
    if not map.obstacles.has(spot) { ui.label("Open ground") }
    return
  }

  ui.label("{stem.year}, age {map.age(stem)}, {stem.thickness} mm")
  if scene.is_plan_behind and map.marked.has(spot) {
    ui.label("Marked")
  } else if last_plan.positions.get(spot) is some(at) {
    cut = last_plan.cuts[at]
    ui.label("Cut {at + 1}: falls {cut.direction.label}, {metres(cut.length)} m")
  } else if last_plan.is_blocked(spot) {
    ui.text(why_blocked(last_plan, spot), style: Style { color: :red })
  } else {
    ui.label(if map.is_old_enough(stem) { "Old enough to cut" } else { "Too young to cut" })
  }
}

fn why_blocked(last_plan: Plan, spot: Spot) -> Text {
  best = last_plan.best_lane(spot) else return "Blocked. Obstacles or edges leave it no room."
  "Blocked. Its best lane, {best.lane.direction.label}, has {best.stems.size.with_noun("stem", "stems")} in it."
}

// Scrolls to the cut that's under the cursor.
fn draw_order(edit frame: Frame, last_plan: Plan, cursor: Spot) {
  cuts = last_plan.cuts
  chosen = last_plan.positions.get(cursor)
  shown = min(frame.rows, cuts.size)
  first = ((chosen else 0) - shown / 2).clamp(0, cuts.size - shown)
  for row, cut in cuts[first..first + shown] {
    number = "{first + row + 1}".pad_start(3)
    start = "{number} {cut.direction.label.pad_end(3)} "
    line = start + place_within(cut.stump, frame.columns - start.size)
    frame.put(0, row, line, Style { reverse: chosen == some(first + row) })
  }
}

// Leaves out the units if there's no room for them, as on a large plot.
fn place_within(spot: Spot, columns: Int) -> Text {
  full = spot.describe()
  if full.size <= columns { full } else { "{metres(spot.x)}E {metres(spot.y)}S" }
}
