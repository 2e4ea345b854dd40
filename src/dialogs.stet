// The boxes that open over the map.
import extra/term_ui as ui
import ./app { App }
import ./clear_ground_form { ClearGroundForm }
import ./plan { Felled, Plan }
import ./stem_form { StemForm }

pub fn show(edit state: App) {
  match state.dialog {
    :closed => {}
    :stem(typed) => stem_dialog(edit state, typed)
    :clear_ground(typed) => clear_ground_dialog(edit state, typed)
    :help => help_dialog(edit state)
    :next_year => next_year_dialog(edit state)
  }
}

fn stem_dialog(edit state: App, take typed: StemForm) {
  offered = state.likely_stem()
  ui.dialog("stem", "Stem at {state.cursor.describe()}", () => {
    if field("year", "Year it came up", edit typed.year, offered.year) { ui.focus("thickness") }
    is_entered = field("thickness", "Thickness in mm", edit typed.thickness, offered.thickness)
    state.dialog = :stem(typed)
    if is_entered { state.submit_stem(typed) }
    if ui.is_pressed(:escape) { state.dialog = :closed }
    ui.label("")
    ui.label("Enter keeps a field as shown. Esc cancels.")
  })
}

fn clear_ground_dialog(edit state: App, take typed: ClearGroundForm) {
  offered = state.plot().clear_ground
  ui.dialog("clear ground", "Metres of clear ground beyond each edge", () => {
    if field("north", "North", edit typed.north, offered.north) { ui.focus("east") }
    if field("east", "East ", edit typed.east, offered.east) { ui.focus("south") }
    if field("south", "South", edit typed.south, offered.south) { ui.focus("west") }
    is_entered = field("west", "West ", edit typed.west, offered.west)
    state.dialog = :clear_ground(typed)
    if is_entered { state.submit_clear_ground(typed) }
    if ui.is_pressed(:escape) { state.dialog = :closed }
    ui.label("")
    ui.label("Each is from 0 to 99, and 99 means no limit.")
    ui.label("Enter keeps a field as shown. Esc cancels.")
  })
}

// Returns true when Enter is pressed in it.
fn field(name: Str, title: Str, edit typed: Text, offered: Int) -> Bool {
  var is_entered = false
  ui.row(gap: 2, () => {
    ui.label(title)
    is_entered = ui.text_input(name, edit typed, placeholder: "{offered}")
  })

  is_entered
}

fn next_year_dialog(edit state: App) {
  (year, blocked) = (state.plot().year, state.draft.for_screen().blocked_count())
  ui.dialog("next year", "Finish {year} and plan {year + 1}?", () => {
    explain_choices(state.draft.for_screen().last_plan, blocked)
    ui.label("")
    if ui.is_pressed(:char('y'), help: "go on") { state.start_next_year(:planned) }
    if blocked > 0 and ui.is_pressed(:char('b'), help: "blocked too") {
      state.start_next_year(:marked)
    }

    if ui.is_pressed(:escape, help: "not yet") { state.dialog = :closed }
    ui.key_help()
  })
}

fn explain_choices(harvest: Plan, blocked: Int) {
  advice = "First unmark any that you didn't cut.\nAlways unmark by place, not by number."
  if blocked == 0 {
    ui.text("This {outcome(harvest, :planned, " ")}\n{advice}")
  } else {
    ui.text("{blocked.with_noun("marked stem is", "marked stems are")} blocked.\n{advice}")
    ui.text("\nIf you cut only the numbered stems,\ny {outcome(harvest, :planned, "\n")}")
    ui.text("\nIf you cut every marked stem,\nb {outcome(harvest, :marked, "\n")}")
  }
}

// `separator` goes between its two halves, so that each can have a line of its own.
fn outcome(harvest: Plan, felled: Felled, separator: Str) -> Text {
  cut = harvest.stumps(felled).size
  left = harvest.plot.stems.size - cut
  "records {cut.with_noun("stem", "stems")} as harvested,{separator}and carries {left} into next year."
}

const help_text = """
  arrows, hjkl  move; with Shift, 5 m     m, Space  mark or unmark a stem
  Enter         map or correct a stem     a         mark what blocks a stem
  0 to 9        map a stem of that age    s         suggest stems to cut
  d             start or stop the path    c         clear the marks
  o             start or stop obstacles   + -       change the cutting age
  x             erase, an obstacle first  Tab       go to the next cut
  g             set the clear ground      v         show every lane
  e             open or shut the edges    p         print the field map
  u, r          undo, redo                n         go on to next year
  q             quit; all is saved

  North is up, and a square is half a metre across.
  •2 o4 O7  a thin, middling or thick stem, and its age (+ is over 9)
  01        a cut, by its number (## is over 99)
  !!        marked, but with nowhere to fall
  XX        an obstacle, which no lane crosses
  → →       a falling lane     ==  the hauling path     ░░  a new gap
  """

fn help_dialog(edit state: App) {
  ui.dialog("help", "Keys (Esc closes this)", width: :fixed(78), () => {
    for line in help_text.lines() { ui.label(line) }
    if ui.is_pressed(:escape) or ui.is_pressed(:char('?')) or ui.is_pressed(:char('q')) {
      state.dialog = :closed
    }
  })
}
