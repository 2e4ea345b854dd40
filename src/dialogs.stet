// The boxes that open over the map.
import extra/term_ui as ui
import ./app { App }
import ./stem_form { StemForm }

pub fn show(edit state: App) {
  match state.dialog {
    :closed => {}
    :stem(typed) => stem_dialog(edit state, typed)
    :next_year => next_year_dialog(edit state)
  }
}

fn stem_dialog(edit state: App, take typed: StemForm) {
  offered = state.likely_stem()
  ui.dialog("stem", "Stem at {state.cursor.describe()}", () => {
    if field("year", "Year it came up", edit typed.year, offered.year) { ui.focus("thickness") }
    is_entered = field("thickness", "Thickness in mm", edit typed.thickness, offered.thickness)
    state.dialog = :stem(typed)
    if is_entered { state.submit_stem(typed) }
    if ui.is_pressed(:escape) { state.dialog = :closed }
    ui.label("")
    ui.label("Enter keeps a field as shown. Esc cancels.")
  })
}

// Returns true when Enter is pressed in it.
fn field(name: Str, title: Str, edit typed: Text, offered: Int) -> Bool {
  var is_entered = false
  ui.row(gap: 2, () => {
    ui.label(title)
    is_entered = ui.text_input(name, edit typed, placeholder: "{offered}")
  })

  is_entered
}

fn next_year_dialog(edit state: App) {
  year = state.plot().year
  cut = state.plan().cuts.size
  left = state.plot().stems.size - cut
  ui.dialog("next year", "Finish {year} and plan {year + 1}?", () => {
    ui.text(
      "This records {cut.with_noun("stem", "stems")} as harvested, and carries {left} into next year. First unmark any that you didn't cut."
    )
    ui.label("")
    if ui.is_pressed(:char('y'), help: "go on") { state.start_next_year() }
    if ui.is_pressed(:escape, help: "not yet") { state.dialog = :closed }
    ui.key_help()
  })
}
