// The view with no terminal, for tests to type into and read back.
import extra/term_ui as ui
import ./app { App }
import ./clear_ground { ClearGround }
import ./ground { Spot }
import ./plan { Plan }
import ./plot { Plot }
import ./rest_timer { RestTimer }
import ./view

pub const new_plot = Plot.new(2027, 30, 20)

// These are so narrow that a stem can only fall along them.
pub const strip = Plot.new(2027, 12, 1)
pub const long_strip = Plot.new(2027, 21, 1)

// A stem can only fall off this one.
pub const patch = Plot.new(2027, 1, 1)

// `printed` is the plan that p was last given.
pub data Screen {
  state: App,
  session: ui.Session,
  timer: RestTimer = RestTimer.new(),
  text: Text = "",
  printed: Plan? = none,
}

pub fn Screen.new(take map: Plot) -> Screen {
  var screen = Screen { state: App.new(map), session: ui.Session.new((80, 24)) }
  screen.press("")
  screen
}

// Opens a plot, and types the keys.
pub fn after(keys: Str, take on: Plot = new_plot) -> Screen {
  var screen = Screen.new(on)
  screen.press(keys)
  screen
}

pub fn Screen.press(edit self, keys: Str) {
  @session.send_keys(keys, uses_alt: false)
  frame = @session.render((edit provider) => with ui.View = edit provider {
    view.show(edit @state, edit @timer, outlook => {
      @printed = outlook.plan
      :quiet
    })
  })

  @text = frame.text()
}

pub fn Screen.wait(edit self, time: Duration) {
  for part in [1ms, time - 1ms] {
    @session.advance(part)
    @press("")
  }
}

// Moves the cursor there as the keys would, east or west first. It doesn't draw the screen again.
pub fn go_to(edit state: App, spot: Spot) {
  (east, south) = (spot.x - state.cursor.x, spot.y - state.cursor.y)
  state.move(east.sign(), 0, east.abs())
  state.move(0, south.sign(), south.abs())
}

// The keys that fill in the box of clear ground.
pub fn setting(north: Int, east: Int, south: Int, west: Int) -> Text {
  "g{north}\r{east}\r{south}\r{west}\r"
}

// Ignores how many spaces there are between words.
pub fn Screen.shows(self, words: Str) -> Bool { @text.words().list().join(" ").contains(words) }

// Each square as (x, y), from the north-west.
pub fn Screen.path(self) -> List<(Int, Int)> {
  @state.plot().path.map(spot => (spot.x, spot.y)).sorted()
}

// Each square as (x, y), from the north-west.
pub fn Screen.obstacles(self) -> List<(Int, Int)> {
  @state.plot().obstacles.map(spot => (spot.x, spot.y)).sorted()
}

// The metres of clear ground to the north, east, south and west.
pub fn Screen.figures(self) -> (Int, Int, Int, Int) {
  ClearGround { north, east, south, west } = @state.plot().clear_ground
  (north, east, south, west)
}

// The direction of each cut, in their order.
pub fn Screen.falls(self) -> List<Text> { @state.plan().cuts.map(cut => "{cut.direction.label}") }
