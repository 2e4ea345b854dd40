// The figures beside the map.
import extra/term_ui as ui
import ./app { App }

const width = 30

pub fn show(state: App) {
  ui.column(width: :fixed(width), () => {
    ui.panel("Stems", () => totals(state))
    ui.panel("Harvest at age {state.plot().cutting_age} and up", () => harvest(state))
    ui.panel(state.cursor.describe(), height: :fill, () => under_cursor(state))
  })
}

fn figure(name: Str, value: Str) {
  ui.row(() => {
    ui.label(name, width: :fill)
    ui.label(value)
  })
}

fn totals(state: App) { figure("Standing", "{state.plot().stems.size}") }

fn harvest(state: App) {
  map = state.plot()
  figure("Old enough", "{map.stems.count((_, stem) => map.is_old_enough(stem))}")
  figure("Marked", "{map.marked.size}")
}

fn under_cursor(state: App) {
  map = state.plot()
  if map.path.has(state.cursor) { return ui.label("Hauling path") }
  stem = map.stems.get(state.cursor) else return ui.label("Open ground")
  ui.label("{stem.year}, age {map.age(stem)}, {stem.thickness} mm")
}
