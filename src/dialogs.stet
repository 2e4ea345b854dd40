// The boxes that open over the map.
import extra/term_ui as ui
import ./app { App }
import ./stem_form { StemForm }

pub fn show(edit state: App) {
  match state.dialog {
    :closed => {}
    :stem(typed) => stem_dialog(edit state, typed)
    :help => help_dialog(edit state)
    :next_year => next_year_dialog(edit state)
  }
}

fn stem_dialog(edit state: App, take typed: StemForm) {
  offered = state.likely_stem()
  ui.dialog("stem", "Stem at {state.cursor.describe()}", () => {
    if field("year", "Year it came up", edit typed.year, offered.year) { ui.focus("thickness") }
    is_entered = field("thickness", "Thickness in mm", edit typed.thickness, offered.thickness)
    state.dialog = :stem(typed)
    if is_entered { state.submit_stem(typed) }
    if ui.is_pressed(:escape) { state.dialog = :closed }
    ui.label("")
    ui.label("Enter keeps a field as shown. Esc cancels.")
  })
}

// Returns true when Enter is pressed in it.
fn field(name: Str, title: Str, edit typed: Text, offered: Int) -> Bool {
  var is_entered = false
  ui.row(gap: 2, () => {
    ui.label(title)
    is_entered = ui.text_input(name, edit typed, placeholder: "{offered}")
  })

  is_entered
}

fn next_year_dialog(edit state: App) {
  year = state.plot().year
  cut = state.plan().cuts.size
  left = state.plot().stems.size - cut
  ui.dialog("next year", "Finish {year} and plan {year + 1}?", () => {
    ui.text(
      "This records {cut.with_noun("stem", "stems")} as harvested, and carries {left} into next year. First unmark any that you didn't cut."
    )
    ui.label("")
    if ui.is_pressed(:char('y'), help: "go on") { state.start_next_year() }
    if ui.is_pressed(:escape, help: "not yet") { state.dialog = :closed }
    ui.key_help()
  })
}

const help_text = """
  arrows, hjkl  move; with Shift, 5 m     m, Space  mark or unmark a stem
  Enter         map or correct a stem     s         suggest stems to cut
  0 to 9        map a stem of that age    c         clear the marks
  d             start or stop the path    + -       change the cutting age
  x             erase a stem or path      Tab       go to the next cut
  e             open or shut the edges    v         show every lane
  u, r          undo, redo                p         print the field map
  q             quit; all is saved        n         go on to next year

  North is up, and a square is half a metre across.
  •2 o4 O7  a thin, middling or thick stem, and its age (+ is over 9)
  01        a cut, by its number (## is over 99)
  !!        marked, but with nowhere to fall
  → →       a falling lane     ==  the hauling path     ░░  a new gap
  """

fn help_dialog(edit state: App) {
  ui.dialog("help", "Keys (Esc closes this)", width: :fixed(78), () => {
    for line in help_text.lines() { ui.label(line) }
    if ui.is_pressed(:escape) or ui.is_pressed(:char('?')) or ui.is_pressed(:char('q')) {
      state.dialog = :closed
    }
  })
}
