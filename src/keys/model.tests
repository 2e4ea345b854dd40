// Random keys, compared with a plain model of what they do.
import random
import ../clear_ground { ClearGround }
import ../drawing { Drawing }
import ../ground { Spot }
import ../groves { Sketch }
import ../plan { Plan }
import ../plot { Plot, Stem }
import ../screens { Screen }
import ../suggestions

// What README.md's table of keys says, with a plain list of maps for undo. It relies on Plot's and
// Plan's proved functions, and on nothing of App's.
type Model {
  map: Plot,
  cursor: Spot = Spot { x: 0, y: 0 },
  drawing: Drawing? = none,
  // What a new stem starts from.
  usual: Stem,
  past: List<Pressed> = [],
  undone: List<Pressed> = [],
}

// A key that changed the map, what was being drawn, where the cursor was before and after it, and
// what a new stem started from until then.
data Pressed {
  key: Char,
  drawing: Drawing?,
  before: Plot,
  after: Plot,
  began: Spot,
  ended: Spot,
  usual: Stem,
}

fn Pressed.is_step(self) -> Bool { @key is 'h' | 'j' | 'k' | 'l' | 'L' }
fn Pressed.maps_stem(self) -> Bool { @key is '0'..='9' | 'T' | 't' | '\r' }

fn Model.press(edit self, key: Char) {
  if key == 'u' {
    pressed = @past.pop() else return
    if not pressed.is_step() or pressed.drawing != @drawing { @drawing = none }
    (@map, @cursor) = (pressed.before, if @drawing is none { pressed.ended } else { pressed.began })
    if pressed.maps_stem() { @usual = pressed.usual }
    @undone.push(pressed)
  } else if key == 'r' {
    pressed = @undone.pop() else return
    if not pressed.is_step() or pressed.drawing != @drawing { @drawing = none }
    (@map, @cursor) = (pressed.after, pressed.ended)
    if pressed.maps_stem() { @usual = pressed.after.stems[pressed.ended] }
    @past.push(pressed)
  } else {
    (before, began, usual) = (copy @map, @cursor, @usual)
    @apply(key) catch _ {}  // A refusal changes nothing.
    if @map == before { return }
    @past.push(Pressed {
      key,
      drawing: @drawing,
      before,
      after: @map,
      began,
      ended: @cursor,
      usual,
    })

    @undone.clear()
  }
}

fn Model.apply(edit self, key: Char) {
  match key {
    'h' => @walk(-1, 0)
    'j' => @walk(0, 1)
    'k' => @walk(0, -1)
    'l' => @walk(1, 0)
    'L' => for _ in 0..10 { @walk(1, 0) }
    'd' | 'o' => {
      asked: Drawing = if key == 'd' { :path } else { :obstacle }
      @drawing = if @drawing == asked { none } else { asked }
      @walk(0, 0)
    }
    'x' => @map.erase(@cursor)
    'm' if @map.marked.has(@cursor) => @map.unmark(@cursor)
    'm' => @map.mark(@cursor)
    'a' => if Plan.new(@map).best_lane(@cursor) is some(best) {
      for spot in best.lane.squares() {
        if @map.stems.get(spot) is some(stem) and @map.is_old_enough(stem) { @map.mark(spot) }
      }
    }
    's' => for spot in suggestions.suggest(Plan.new(@map)) { @map.mark(spot) }
    'c' => @map.clear_marks()
    '+' => @map.set_cutting_age(@map.cutting_age + 1)
    '-' => @map.set_cutting_age(max(@map.cutting_age - 1, 1))
    'e' => {
      ClearGround { north, east, south, west } = @map.clear_ground
      all = if north > 0 or east > 0 or south > 0 or west > 0 { 0 } else { 99 }
      @map.set_clear_ground(ClearGround { north: all, east: all, south: all, west: all })
    }
    'g' => @map.set_clear_ground(ClearGround { ..@map.clear_ground, north: 2, south: 0 })
    'n' => @map = Plan.new(@map).next_year(:planned)
    'b' if not Plan.new(@map).blocked().is_empty() => @map = @map.next_year(@map.marked)
    'b' | 'v' | 'p' => {}
    'T' => @put_stem(Stem { year: 2022, thickness: 120 })
    't' => @put_stem(Stem { year: 2021, thickness: 12 })
    '\r' => @put_stem(@offered())
    else => {
      age = key.to_digit(10) else panic("the model has no such key")
      @put_stem(Stem { year: @map.year - age, thickness: @offered().thickness })
    }
  }
}

fn Model.offered(self) -> Stem { @map.stems.get(@cursor) else @usual }

fn Model.put_stem(edit self, stem: Stem) {
  @map.put_stem(@cursor, stem)
  @usual = stem
}

fn Model.walk(edit self, east: Int, south: Int) {
  next = @cursor.moved(east, south)
  if not @map.contains(next) { return }
  @cursor = next
  if @drawing == :path and not @map.stems.has(next) { @map.lay_path(next) }
  if @drawing == :obstacle { @map.put_obstacle(next) }
}

// Some of the model's keys stand for all that's typed in a box.
pub fn typed_for(key: Char) -> Text {
  match key {
    'n' => "ny"
    'b' => "nb"
    'g' => "g2\r\r0\r\r"
    'T' => "\r2022\r120\r"
    't' => "\r2021\r12\r"
    '\r' => "\r\r\r"
    else => "{key}"
  }
}

fn expect_keys_as_modelled(sketch: Sketch, seed: u64, choices: Str) {
  // A sketch's stems are mapped row by row.
  map = sketch.to_plot()
  last = map.stems.entry_list().max_by(each => (each.key.y, each.key.x))
  usual = Stem { year: 2027, thickness: last?.value.thickness else 50 }
  var screen = Screen.new(map), model = Model { map, usual }, rng = random.new(seed)
  keys = choices.char_list()
  for _ in 0..30 {
    key = keys[rng.below(keys.size)]
    screen.press(typed_for(key))
    if screen.state.dialog is not :closed { screen.press("\x1b") }
    model.press(key)
    expect screen.state.plot() == model.map and screen.state.cursor == model.cursor
    expect screen.state.drawing == model.drawing
    expect screen.state.likely_stem() == model.offered()
  }
}

test "each key changes the map as a plain model says" (sketch: Sketch, seed: u64) {
  expect_keys_as_modelled(sketch, seed, "hjjkllL0369doxmmaasc+-egnbvpuuurr")
}

test "the keys that map stems do as a plain model says, however they're undone and redone" (
  sketch: Sketch,
  seed: u64,
) {
  expect_keys_as_modelled(sketch, seed, "hjllTt\r\r36xemnduuuurrr")
}
