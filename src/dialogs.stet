// The boxes that open over the map.
import extra/term_ui as ui
import ./app { App }
import ./stem_form { StemForm }

pub fn show(edit state: App) {
  match state.dialog {
    :closed => {}
    :stem(typed) => stem_dialog(edit state, typed)
  }
}

fn stem_dialog(edit state: App, take typed: StemForm) {
  offered = state.likely_stem()
  ui.dialog("stem", "Stem at {state.cursor.describe()}", () => {
    if field("year", "Year it came up", edit typed.year, offered.year) { ui.focus("thickness") }
    is_entered = field("thickness", "Thickness in mm", edit typed.thickness, offered.thickness)
    state.dialog = :stem(typed)
    if is_entered { state.submit_stem(typed) }
    if ui.is_pressed(:escape) { state.dialog = :closed }
    ui.label("")
    ui.label("Enter keeps a field as shown. Esc cancels.")
  })
}

// Returns true when Enter is pressed in it.
fn field(name: Str, title: Str, edit typed: Text, offered: Int) -> Bool {
  var is_entered = false
  ui.row(gap: 2, () => {
    ui.label(title)
    is_entered = ui.text_input(name, edit typed, placeholder: "{offered}")
  })

  is_entered
}
