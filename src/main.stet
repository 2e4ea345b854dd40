// bamboo
//
// Maps a bamboo plot and plans its harvest.
import cli
import io
import screen_io { ScreenIo }
import terminal
import time
import extra/term_ui as ui
import ./app { App }
import ./plot { Metres, Plot, Year }
import ./view

// Maps a bamboo plot and plans its harvest.
data Options is cli.Cli {
  width: Metres = 30,  // metres from west to east
  depth: Metres = 20,  // metres from north to south
  year: Year?,         // the year of the plan, if it isn't this year
}

// How long the program has to finish after a signal such as SIGTERM.
const time_to_stop = 5s

const ui_options = ui.Options { uses_mouse: false, uses_alt: false }

// Takes over the terminal, runs the view until it ends, and then puts the terminal back.
fn run_on_screen(edit app: App) -> ui.Ending {
  (ending, received) = terminal.full_screen(time_to_stop, screen => with ScreenIo = screen.io() {
    ui.run(edit app, ui_options, (edit draft, edit provider) => with ui.View = edit provider {
      view.show(edit draft)
    })
  })

  // If a signal stopped the program, it exits by that signal once main has returned.
  if received is some(signal) { Signals.exit_with_signal(signal) }
  ending
}

fn main() -> u8 {
  options = cli.read<Options>("bamboo") catch e { return cli.report(e) }
  year = options.year
    else Year.of(time.date(Clock.now()).year)
    else return io.report(1, "bamboo: the clock is wrong, so give --year")

  var app = App.new(Plot.new(year, options.width, options.depth))
  ending = run_on_screen(edit app) catch e {
    return io.report(1, "bamboo: can't use the terminal: {e}")
  }

  // Save the user's work however it ended, but act on what they chose only after a quit.
  match ending {
    :quit => 0
    :interrupted => 130  // as a shell reports Ctrl-C
  }
}
