// bamboo FILE
//
// Maps a bamboo plot and plans its harvest. The map is saved in FILE as it changes.
import cli
import io
import json
import screen_io { ScreenIo }
import terminal
import time
import extra/term_ui as ui
import extra/tui { Style }
import ./app { App, Notice }
import ./draft { Outlook }
import ./plot { Metres, Plot, Year }
import ./plot_file { PlotFile }
import ./rest_timer { RestTimer }
import ./sheet_file
import ./view

// Maps a bamboo plot and plans its harvest. The map is kept in FILE.
data Options {
  file: cli.File,
  width: Metres?,  // metres from west to east, which is 30 for a new plot
  depth: Metres?,  // metres from north to south, which is 20 for a new plot
  year: Year?,     // the year of a new plot's first plan, if it isn't this year
}

Options is cli.Cli { file as "FILE" }

// Nothing is written but the map, by a save that looks for others' changes, and the field map.
claim never uses files except [files.read, PlotFile.save, sheet_file.save]

// How long the program has to finish after a signal such as SIGTERM.
const time_to_stop = 5s
const save_interval = 250ms
const ui_options = ui.Options { uses_mouse: false, uses_alt: false }

type Failure { message: LogLine }

type State {
  app: App,
  rest_timer: RestTimer = RestTimer.new(),
  file: PlotFile,
  // The plot as the file had it, before any resizing, or else the new one.
  original: Frozen<Plot>,
  // The plot that this run last read or wrote, unless the file may no longer hold it.
  saved: Frozen<Plot>?,
  save_problem: Text? = none,
}

fn new_plot(options: Options) -> Plot {
  year = options.year
    else Year.of(time.date(Clock.now()).year)
    else fail Failure { message: "the clock is wrong, so give --year" }

  Plot.new(year, options.width else 30, options.depth else 20)
}

fn resumed_plot(take map: Plot, options: Options) -> Plot {
  if options.year is some(year) and year != map.year {
    fail Failure { message: "that plan is for {map.year}, and --year is only for a new plot" }
  }

  map.resize(options.width else map.width, options.depth else map.depth) catch _ {
    fail Failure { message: "a stem, the path or an obstacle would be outside a plot of that size" }
  }

  map
}

fn open(options: Options) -> State {
  var file = PlotFile.new(options.file.path())
  loaded = file.load() catch e {
    fail Failure {
      message: match e {
        io.Error(reason) => "can't read the map: {reason}"
        json.Error(reason) => "that file doesn't hold a valid map: {reason}"
      },
    }
  }

  start = if loaded is some(map) { resumed_plot(map, options) } else { new_plot(options) }
  saved = loaded.map(map => Frozen.of(map))
  State { app: App.new(start), file, original: saved else Frozen.of(start), saved }
}

fn save_changes(edit state: State) {
  // The map is only noted as saved once a save of that very map has succeeded.
  claim before PlotFile.save(_, map) { identical(map, (old state).app.plot()) }
  claim if succeeds { PlotFile.save never failed } else { state.saved is none }
  claim if succeeds {
    state.saved is some(saved) and saved.value == state.app.plot()
  }

  claim identical(state.saved, (old state).saved) or PlotFile.save called

  if state.saved is some(saved) and saved.value == state.app.plot() { return }
  state.saved = none
  state.file.save(state.app.plot())
  state.saved = Frozen.of(state.app.plot())
  state.save_problem = none
}

// Something else may have replaced or removed the file since the last save, and taken this run's
// work with it. A run that only looked at the map has nothing to lose.
fn save_at_end(edit state: State) {
  has_work = state.app.plot() != state.original.value
  if has_work and not state.file.is_as_left() { state.saved = none }
  save_changes(edit state)
}

// After a failure the work goes on under a warning, and the save is tried again.
fn save_or_warn(edit state: State) {
  save_changes(edit state) catch e { state.save_problem = "Not saved: {e}" }
}

fn autosave(edit state: State) {
  if ui.every("save", save_interval) { save_or_warn(edit state) }

  // Ctrl-Z goes on to suspend the program, and the timer with it.
  ui.intercept_keys(event => {
    if event is :key(:char('z'), :ctrl) { save_or_warn(edit state) }
    false
  })

  if state.save_problem is some(problem) {
    ui.label(problem, style: Style { color: :red, bold: true, reverse: true })
  }
}

fn print_field_map(name: Str, outlook: Outlook) -> Notice {
  file_name = sheet_file.file_name(name, outlook.plan.plot.year)
  sheet_file.save(name, outlook.plan, outlook.gaps) catch e {
    return :warning(match e {
      sheet_file.InTheWay(_) => "Move {file_name}, then press p. It isn't this map's to replace."
      io.Error(reason) => "Can't write the field map: {reason}"
    })
  }

  :news("Wrote {file_name}. Open it in a browser to print it.")
}

fn run(options: Options) -> ui.Ending {
  name = sheet_file.plot_name(options.file.text())
  var state = open(options)
  (ending, received) = terminal.full_screen(time_to_stop, screen => with ScreenIo = screen.io() {
    ui.run(edit state, ui_options, (edit next, edit provider) => with ui.View = edit provider {
      view.show(edit next.app, edit next.rest_timer, outlook => print_field_map(name, outlook))
      autosave(edit next)
    })
  }) catch e {
    fail Failure { message: "can't use the terminal: {e}" }
  }

  // This takes effect when main returns.
  if received is some(signal) { Signals.exit_with_signal(signal) }

  save_at_end(edit state) catch e {
    Console.print(json.encode(state.app.plot()))
    fail Failure { message: "can't save the map, so it's printed above: {e}" }
  }

  ending
}

fn main() -> u8 {
  options = cli.read<Options>("bamboo") catch e { return cli.report(e) }
  ending = run(options) catch failure { return io.report(1, "bamboo: {failure.message}") }
  match ending {
    :quit => 0
    :interrupted => 130  // as a shell reports Ctrl-C
  }
}
