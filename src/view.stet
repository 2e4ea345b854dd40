// What the screen shows, and what each key does.
import extra/term_ui as ui
import extra/tui { Key, Style }
import ./app { App, Notice }
import ./clear_ground { open_edges }
import ./clear_ground_form { ClearGroundForm }
import ./dialogs
import ./draft { Outlook }
import ./ground
import ./map_view
import ./rest_timer { RestTimer }
import ./sidebar
import ./stem_form { StemForm }

const stride = 5 * ground.squares_per_metre

table Move | arrow: Key | letter: Char | capital: Char | dx: Int | dy: Int {
  west     | :left      | 'h'          | 'H'           | -1      | 0
  south    | :down      | 'j'          | 'J'           | 0       | 1
  north    | :up        | 'k'          | 'K'           | 0       | -1
  east     | :right     | 'l'          | 'L'           | 1       | 0
}

// This runs again after every key or timer, so change the state only inside a handler.
// `print` writes the field map, and says how that went.
pub fn show(edit state: App, edit timer: RestTimer, print: fn(Outlook) -> Notice) {
  // A notice stays until the next key.
  ui.intercept_keys(_ => {
    state.notice = :quiet
    false
  })

  if ui.is_pressed(:char('?'), help: "help") { state.dialog = :help }
  map_keys(edit state)
  harvest_keys(edit state)
  if ui.is_pressed(:char('p'), help: "print") {
    state.catch_up()
    state.notice = print(state.outlook())
  }

  if ui.is_pressed(:char('u')) { state.undo() }
  if ui.is_pressed(:char('r')) { state.redo() }
  if ui.is_pressed(:char('q'), help: "quit") { ui.quit() }
  if state.is_plan_behind() and timer.has_rested(state.cursor) { state.catch_up() }
  ui.row(height: :fill, () => {
    map = state.plot()
    edges = if map.clear_ground == open_edges { ", open edges" } else { "" }
    title = "Plan for {map.year}, {map.width} × {map.depth} m{edges}"
    ui.panel(title, width: :fill, () => {
      ui.canvas((edit frame) => map_view.draw(edit frame, state))
      if map.clear_ground.describe() is some(figures) { ui.text(figures) }
    })

    sidebar.show(state)
  })

  ui.row(gap: 1, () => {
    ui.column(width: :fill, () => status_line(state))

    // With no marks the plan is empty, whatever is drawn.
    if state.is_plan_behind() and not state.plot().marked.is_empty() {
      ui.label("Plan catching up", style: Style { bold: true, reverse: true })
    }
  })

  dialogs.show(edit state)
}

fn map_keys(edit state: App) {
  for move in Move.all {
    if ui.is_pressed(move.arrow) or ui.is_pressed(:char(move.letter)) {
      state.move(move.dx, move.dy, 1)
    }

    if ui.is_pressed(move.arrow, mods: :shift) or ui.is_pressed(:char(move.capital)) {
      state.move(move.dx, move.dy, stride)
    }
  }

  for age, digit in "0123456789".char_list() {
    if ui.is_pressed(:char(digit)) { state.put_stem_aged(age) }
  }

  if ui.is_pressed(:enter, help: "stem") { state.dialog = :stem(StemForm {}) }
  if ui.is_pressed(:char('d'), help: "path") { state.toggle_drawing(:path) }
  if ui.is_pressed(:char('o')) { state.toggle_drawing(:obstacle) }
  if state.drawing is not none and ui.is_pressed(:escape) { state.stop_drawing() }
  if ui.is_pressed(:char('x')) or ui.is_pressed(:delete) { state.erase() }
}

fn harvest_keys(edit state: App) {
  if ui.is_pressed(:char('m'), help: "mark") or ui.is_pressed(:char(' ')) { state.toggle_mark() }
  if ui.is_pressed(:char('a')) { state.mark_lane() }
  if ui.is_pressed(:char('s'), help: "suggest") { state.suggest() }
  if ui.is_pressed(:char('c')) { state.clear_marks() }
  if ui.is_pressed(:char('+')) or ui.is_pressed(:char('=')) { state.shift_cutting_age(1) }
  if ui.is_pressed(:char('-')) { state.shift_cutting_age(-1) }
  if ui.is_pressed(:char('e')) { state.toggle_open_edges() }
  if ui.is_pressed(:char('g')) { state.dialog = :clear_ground(ClearGroundForm {}) }
  if ui.is_pressed(:char('v')) { state.shows_all_lanes = not state.shows_all_lanes }
  if ui.is_pressed(:tab, help: "next cut") { state.visit_marked(1) }
  if ui.is_pressed(:tab, mods: :shift) { state.visit_marked(-1) }
  if ui.is_pressed(:char('n')) { state.ask_about_next_year() }
}

fn status_line(state: App) {
  match state.notice {
    :quiet if state.drawing == :path =>
      ui.label("Drawing the hauling path. Move to lay it, and press d to stop.")
    :quiet if state.drawing == :obstacle =>
      ui.label("Drawing an obstacle. Move to lay it, and press o to stop.")
    :quiet => ui.key_help()
    :news(text) => ui.label(text, style: Style { bold: true })
    :warning(text) => ui.text(text, style: Style { color: :red, bold: true })
  }
}
