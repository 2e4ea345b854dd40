import json
import random
import ./clear_ground { ClearGround }
import ./drawing { Drawing }
import ./ground { Spot }
import ./groves { Sketch, drawn }
import ./lane { Direction, Lane }
import ./plan { Plan }
import ./plot { Plot, Stem }
import ./printouts { printed, table_rows }
import ./screens { Screen, after, long_strip, patch, setting, strip }
import ./suggestions

const right = "\x1b[C"
const down = "\x1b[B"

test "the cursor moves by a square or by five metres, and stops at the edge" {
  expect after("{right}{down}lj").state.cursor == Spot { x: 2, y: 2 }
  expect after("LJkh").state.cursor == Spot { x: 9, y: 9 }
  expect after("lHK").state.cursor == Spot { x: 0, y: 0 }
  expect after("LLLLLLLJJJJJ").state.cursor == Spot { x: 59, y: 39 }
}

test "the arrows, Delete and = do what their other keys do" {
  (key, other) = each(
    ("\x1b[A", "k"),
    ("\x1b[D", "h"),
    ("\x1b[1;2A", "K"),
    ("\x1b[1;2B", "J"),
    ("\x1b[1;2C", "L"),
    ("\x1b[1;2D", "H"),
    ("\x1b[3~", "x"),
    ("=", "+"),
  )
  expect after("LJ4{key}").text == after("LJ4{other}").text
  expect after("LJ4{key}").text != after("LJ4").text
}

test "a notice stays until the next key" {
  expect after("u").shows("nothing to undo") and not after("ul").shows("nothing to undo")
}

test "a digit maps a stem of that age, and x erases it" {
  screen = after("l4")
  expect screen.state.plot().stems[Spot { x: 1, y: 0 }] == Stem { year: 2023, thickness: 50 }
  expect screen.shows("· o4") and screen.shows("2023, age 4, 50 mm") and screen.shows("Standing 1")
  expect after("4l5x").shows("Standing 1")
}

test "Enter asks for a stem's year and thickness, and the next stem starts from them" {
  expect after("\r2021\r85\r").shows("2021, age 6, 85 mm")
  expect after("\r2021\r85\rl\r\r30\r").shows("2021, age 6, 30 mm")
  expect after("\r2021\r85\rl2").shows("O6O2")
}

test "a stem is corrected one field at a time" {
  expect after("\r2021\r85\rl\r2025\r20\rh\r2022\r\r").shows("2022, age 5, 85 mm")
}

test "the form shows what Enter would keep, which is never a stem that was refused" {
  screen = after("\r2021\r85\rl\r2030\r20\r\x1b\r")
  expect screen.shows("Year it came up 2021") and screen.shows("Thickness in mm 85")
}

test "a mistake keeps the form open, and Esc leaves the map as it was" {
  var screen = after("\r2030\r\r")
  expect screen.shows("later year than the plan") and screen.shows("Year it came up 2030")
  screen.press("\x1b")
  expect screen.state.dialog is :closed and screen.shows("Standing 0")
  expect after("\r\rq\r").shows("whole millimetres")
}

test "of two bad fields in a stem's box, one gets a warning, and the box stays open" {
  (year, thickness, warning) = each(
    ("24", "0", "Give the year in full, such as 2024."),
    ("24", "x", "Give the thickness in whole millimetres, from 1 to 400."),
    ("2030", "0", "Give the thickness in whole millimetres, from 1 to 400."),
  )
  screen = after("\r{year}\r{thickness}\r")
  expect screen.state.notice == :warning(warning) and screen.state.dialog is :stem(_)
}

test "no stem is mapped on the path, by a digit or by the box, which stays open" {
  warning = "That's on the hauling path. Erase it first, with x."
  var screen = after("dd5")
  expect screen.shows(warning)
  screen.press("\r\r\r")
  expect screen.shows(warning) and screen.state.dialog is :stem(_)
  expect screen.state.plot().stems.is_empty()
}

test "d draws the path wherever the cursor goes, until d or Esc" {
  expect after("dllj").shows("Drawing the hauling path") and after("dllj").shows("======")
  expect after("dLjdll").state.plot().path.size == 12
  expect after("dl\x1bll").state.plot().path.size == 2
  expect after("dldx").state.plot().path.size == 1
}

test "the path skips a stem, and says so" {
  screen = after("ll4HdL")
  expect screen.shows("====o4==") and screen.shows("skips a square")
}

test "m marks and unmarks an old stem, and c clears every mark" {
  expect after("4ml5 ").state.plot().marked.size == 2
  expect after("4ml5mm").state.plot().marked.size == 1
  expect after("4ml5mc").state.plot().marked.is_empty()
}

test "m warns on open ground" { expect after("m").shows("There's no stem here to mark.") }

test "a young stem can't be marked until the cutting age is lowered" {
  expect after("2m").shows("below the cutting age") and after("2m").state.plot().marked.is_empty()
  expect after("2-m").state.plot().marked.size == 1
  expect after("---").shows("from 1 to 99") and after("---").shows("Harvest at age 1")
}

test "the cutting age stops at 99, and going past that leaves nothing to undo" {
  var screen = after("+".repeat(97))
  expect screen.shows("Harvest at age 99 ")
  expect screen.shows("The cutting age can be from 1 to 99 years.")
  screen.press("u")
  expect screen.shows("Harvest at age 98 ")
}

test "the grower is told when a stem loses its mark" {
  expect after("3ml4m+").shows("Unmarked 1 stem below the cutting age.")
  expect after("3m2").shows("Unmarked 1 stem below the cutting age.")
}

test "the cuts are numbered on the map, and listed in order" {
  row_of_three = drawn("X.....X.....X.......\n=...................")
  screen = Screen.new(row_of_three)
  expect screen.shows("03→ → → → → 02→ ░░ ░░░░01░░░░") and screen.shows("Cut 3: falls E, 3.5 m")
  expect screen.shows("1 E 6 m E, 0 m S") and screen.shows("To cut 3")
  expect after("v", on: row_of_three).shows("02→ → → → → 01→ → → → → → →")
  expect after("vv", on: row_of_three).text == screen.text
}

test "a lane is shown even if its stump is off the screen" {
  var screen = Screen.new(Plot.new(2027, 60, 1))
  screen.press("\r2020\r400\rmvLLLLLLLLLL")
  expect screen.shows("→ → →") and not screen.shows("01")
}

test "Tab and Shift-Tab go round the cuts in order, and then the blocked stems" {
  picture = "X.y...X.....X.......\n=..................."
  for (keys, x) in [("\t", 12), ("\t\t", 6), ("\t\t\t", 0), ("\t\t\t\t", 12), ("\x1b[Z", 0)] {
    expect after("j{keys}", on: drawn(picture)).state.cursor == Spot { x, y: 0 }
  }

  expect after("\t").shows("No stem is marked.")
  expect after(each("jd\t", "jo\t"), on: drawn(picture)).state.drawing is none
}

test "a blocked stem says what's in its way, and falls once that's marked too" {
  var screen = Screen.new(drawn("X..o........\n............"))
  expect screen.shows("!!→ → •7→") and screen.shows("has 1 stem in it")
  expect screen.shows("Its best lane, E,")
  screen.press("lllm")
  expect screen.shows("To cut 2") and screen.shows("Marked but blocked 0")
}

test "marking a stem shows the gap that it would open" {
  screen = after("LJ5m")
  expect screen.shows("░░░░01")
    and screen.shows("Opens 1 gap 3.25 m²")
    and screen.shows("Largest gap 3.25 m²")
  expect not after("LJ5mm").shows("░")
}

test "s marks old stems, and never young ones" {
  screen = after("2L9L1L3s")
  expect screen.shows("Marked 1 stem,")
    and screen.state.plot().marked.keys() == [Spot { x: 10, y: 0 }]
  expect after("2L1s").shows("Nothing to suggest")
}

test "n asks, and then carries the standing stems into next year" {
  var screen = after("2L5mn")
  expect screen.shows("Finish 2027 and plan 2028?") and screen.shows("records 1 stem as harvested")
  screen.press("yH")
  expect screen.shows("Plan for 2028")
    and screen.shows("2025, age 3")
    and screen.shows("Old enough to cut")
  expect screen.shows("2 stems mapped") and screen.shows("Standing 1") and screen.shows("so far 1")
  expect after("2L5mn\x1by").state.plot().year == 2027
}

test "going on to next year counts a blocked stem among those that stay" {
  var screen = after("n", on: drawn("Xy........X.\n............"))
  expect screen.shows("records 1 stem as harvested") and screen.shows("2 into next year")
  screen.press("y")
  expect screen.shows("Harvested 1 stem.")
}

test "b records a blocked stem that I brought down anyway, and u takes that back" {
  var screen = after("5ml1j5mn", on: strip)
  before = copy screen.state.plot()
  screen.press("b")
  next = screen.state.plot()
  expect next.stems.entry_list().map(each => (each.key, Int(each.value.year)))
    == [(Spot { x: 1, y: 0 }, 2026)]
  expect next.harvested.map(each => Int(each.year)) == [2027, 2027]
  expect next.mapped == 3 and next.marked.is_empty()
  expect screen.shows("Plan for 2028") and screen.shows("Harvested 2 stems.")

  screen.press("u")
  expect screen.state.plot() == before and before.marked.size == 2
  expect screen.shows("Plan for 2027") and screen.shows("Standing 3")
  screen.press("ny")
  expect screen.shows("Standing 2") and screen.shows("Harvested so far 1")
}

test "the year's-end box says how many stems are blocked, and what each key would do" {
  screen = after("5ml1j5mn", on: strip)
  expect screen.shows("1 marked stem is blocked.")
  expect screen.shows("y records 1 stem as harvested") and screen.shows("carries 2 into next year")
  expect screen.shows("b records 2 stems as harvested") and screen.shows("carries 1 into next year")
}

test "b records a stem that became blocked when I unmarked one that I didn't cut" {
  next = after("5ml5mmnb", on: strip).state.plot()
  expect next.harvested.map(each => each.spot) == [Spot { x: 0, y: 0 }]
  expect next.year == 2028 and next.stems.keys() == [Spot { x: 1, y: 0 }]
}

test "with nothing blocked, the box doesn't offer b, and b does nothing" {
  screen = after("5mnb", on: strip)
  expect screen.text == after("5mn", on: strip).text and not screen.shows(" b ")
  expect screen.state.dialog is :next_year and screen.state.plot().year == 2027
}

// Cuts 1 to 5 are at 8, 6, 4, 2 and 0 m E, all at 5 m S.
const five_cuts = "J5mllll5mllll5mllll5mllll5mllll"

fn Screen.warns_of_numbers(self, place: Str) -> Bool {
  @shows("Unmarked {place}. The numbers have changed, so go by places.")
}

test "unmarking a cut that I skipped says that the numbers have changed, and to go by places" {
  var screen = after("{five_cuts}p\t\tm")
  expect screen.warns_of_numbers("6 m E, 5 m S")
  screen.press("hhhhhhhh ")
  expect screen.warns_of_numbers("2 m E, 5 m S")
  screen.press("ny")
  expect screen.state.plot().stems.keys() == [Spot { x: 4, y: 10 }, Spot { x: 12, y: 10 }]
}

test "unmarking the last cut says nothing, and unmarking one that others wait for warns" {
  screen = after("{five_cuts}HHm")
  expect screen.shows("To cut 4") and screen.state.notice is :quiet
  expect after("5ml5l5hhallm", on: strip).shows("Marked but blocked 2")
  expect after("5ml5l5hhallm", on: strip).warns_of_numbers("1 m E, 0 m S")
}

test "erasing a cut renumbers the rest without a message" {
  screen = after("{five_cuts}\t\tx")
  expect screen.state.plan().cuts.map(cut => cut.stump.describe())
    == ["8 m E, 5 m S", "4 m E, 5 m S", "2 m E, 5 m S", "0 m E, 5 m S"]
  expect screen.state.notice is :quiet
}

test "the warning fits on one line, even for the longest place" {
  var screen = Screen.new(Plot.new(2027, 10_000, 10_000))
  screen.state.move(1, 0, 20_000)
  screen.state.move(0, 1, 20_000)
  screen.press("kddj5mH5mLm")
  expect screen.text.lines().last()?.trim()
    == "Unmarked 9999.5 m E, 9999.5 m S. The numbers have changed, so go by places."
}

// The number and the place in each row of the printed list.
fn printed_numbers(map: Plot) -> List<(Text, Text)> {
  table_rows(printed(map)).map(row => {
    cells = row.split('|').list()
    ("{cells[0]}", "{cells[1]}")
  })
}

test "whichever stem I unmark, I'm warned just when another number on my sheet has gone wrong" (
  sketch: Sketch,
  stops: List<u8>,
) {
  var screen = Screen.new(sketch.to_plot())
  for stop in stops.first_items(3) {
    marked = screen.state.plot().marked.keys()
    if marked.is_empty() { return }
    (spot, on_paper) = (marked[stop % marked.size], printed_numbers(screen.state.plot()))
    key = if stop < 128 { "m" } else { " " }
    screen.press("HHKK" + "l".repeat(spot.x) + "j".repeat(spot.y) + key)
    now = printed_numbers(screen.state.plot())
    if on_paper.all(row => row.1 == spot.describe() or now.has(row)) {
      expect screen.state.notice is :quiet
    } else {
      expect screen.warns_of_numbers(spot.describe())
    }

    // Putting a mark on says nothing, whatever that does to the numbers.
    screen.press(key)
    expect screen.state.notice is :quiet
    screen.press("u")
  }
}

test "the year's-end box says to unmark by place, whether or not a stem is blocked" {
  screen = after(each("5mn", "5ml1j5mn"), on: strip)
  expect screen.shows("unmark by place, not by number.") and screen.shows("not yet")
  expect not screen.shows("…")
}

// Whether the plan could have felled them makes no difference to the stems that I say I cut.
test "whichever old stems I cut, the year's end records just those, and carries on the rest" (
  sketch: Sketch,
) {
  last = sketch.to_plot()
  planned = Plan.new(last).cuts.map(cut => cut.stump)
  blocked = last.marked.size - planned.size
  key = each("y", if blocked > 0 { "b" } else { "by" })
  cut = Set.of(if key == "y" { planned } else { last.marked.keys() })
  var screen = Screen.new(last)
  screen.press("n")
  offered = screen.text
  screen.press(key)

  next = screen.state.plot()
  stems = last.stems.entry_list()
  expect next.harvested == stems
    .filter(each => cut.has(each.key))
    .map(each => plot.Harvested { spot: each.key, stem: each.value, year: 2027 })
  expect next.stems.entry_list() == stems.filter(each => not cut.has(each.key))
  expect next.year == 2028 and next.mapped == stems.size and next.marked.is_empty()

  // What I was told, before and after, is what happened.
  count = cut.size.with_noun("stem", "stems")
  expect screen.shows("Harvested {count}.") and screen.state.dialog is :closed
  if blocked > 0 {
    expect offered.contains(" {blocked.with_noun("marked stem is", "marked stems are")} blocked.")
    offer = offered.cut_text("{key} records ").1 else panic("the box doesn't offer it")
    expect offer.starts_with("{count} as harvested")
    expect offer.cut_text("carries ").1 is some(left) and left.starts_with("{next.stems.size} into")
  }

  screen.press("u")
  expect screen.state.plot() == last
}

test "a grower who chose 5 isn't offered younger stems next year" {
  screen = after("++eL2L3nys")
  expect screen.shows("Plan for 2028, 30 × 20 m, open edges") and screen.shows("Harvest at age 5")
  expect screen.shows("Nothing to suggest") and screen.state.plot().marked.is_empty()
}

test "each harvest keeps its own year" {
  harvested = after("L5mnyL7mnynyH3mny").state.plot().harvested
  expect harvested.map(each => (each.spot.x, Int(each.stem.year), Int(each.year)))
    == [(10, 2022, 2027), (20, 2021, 2028), (10, 2027, 2030)]
}

test "a new shoot in a harvested stem's place adds to the total, and an erased one doesn't" {
  expect after("5mny0").shows("2 stems mapped")
  expect after("5mny01xx").shows("1 stem mapped")
}

test "u undoes a change and goes to its place, and r redoes it" {
  expect after("4LxxJu").shows("Standing 0") and after("4LxxJu").state.cursor == Spot { x: 0, y: 0 }
  expect after("4l5uur").shows("Standing 1") and after("4l5uurr").shows("Standing 2")
  expect after("4u5r").shows("nothing to redo") and after("u").shows("nothing to undo")
  expect after("5mnyu").shows("Plan for 2027") and after("5mnyu").shows("To cut 1")
}

// Maps a stem of 120 mm, and then one of 12 mm beside it by mistake.
const mistyped = "\r2022\r120\rl\r2021\r12\r"

test "undoing a mistyped stem takes back its year and thickness, and redo brings them again" {
  expect after("{mistyped}u5").shows("2022, age 5, 120 mm")
  expect after("{mistyped}u\r").shows("Year it came up 2022")
  expect after("{mistyped}u\r").shows("Thickness in mm 120")
  expect after("{mistyped}url5").shows("2022, age 5, 12 mm")
}

test "so does undoing a correction, but erasing the stem doesn't" {
  expect after("\r2022\r120\r\r\r12\rul5").shows("2022, age 5, 120 mm")
  expect after("{mistyped}x5").shows("2022, age 5, 12 mm")
}

test "keeping a stem as it is isn't a change to undo, though the next stem starts from it" {
  kept = "{mistyped}h\r\r\r"
  expect after("{kept}ll5").shows("2022, age 5, 120 mm")
  expect after("{kept}u").state.plot().stems.values() == [Stem { year: 2022, thickness: 120 }]
}

test "after I undo a step of path, drawing goes on from where that step began" {
  expect after("dllluj").path() == [(0, 0), (1, 0), (2, 0), (2, 1)]
  expect after("dLul").path() == [(0, 0), (1, 0)]
}

test "after I redo a step of path, drawing goes on from where that step ended" {
  screen = after("dlllurl")
  expect screen.path() == [(0, 0), (1, 0), (2, 0), (3, 0), (4, 0)] and screen.state.drawing == :path
}

test "undoing the square that d laid stops the drawing" {
  expect after("5Jdu").state.drawing is none and after("5Jdu").shows("Standing 1")
  screen = after("5Jduul")
  expect screen.path().is_empty() and screen.state.plot().stems.is_empty()
  expect screen.state.cursor == Spot { x: 1, y: 0 }
}

test "drawing stops if anything but a step is undone or redone, and goes on if nothing is" {
  for keys in ["dlxu", "dleu", "dlg1\r\r\r\ru", "dlnyu", "dleudr", "5lduhdr"] {
    expect after(keys).state.drawing is none
  }

  expect after("dlr").state.drawing == :path
    and after("du", on: drawn("==\n..")).state.drawing == :path
}

test "when I'm not drawing, undo and redo both go to where a step ended" {
  screen = after(each("dLdJu", "dLdJuJr", "dLudJr"))
  expect screen.state.cursor == Spot { x: 10, y: 0 } and screen.state.drawing is none
}

// Whether all of a line can be walked from square to square, side to side, by way of `skipped`.
fn is_joined(line: Set<Spot>, skipped: [Spot]) -> Bool {
  var reached = Set<Spot>(), waiting = copy line.keys().first_items(1)
  while waiting.pop() is some(spot) {
    if reached.has(spot) or not (line.has(spot) or skipped.has(spot)) { continue }
    reached.add(spot)
    for move in Move.all { waiting.push(spot.moved(move.dx, move.dy)) }
  }

  reached.has_all(line)
}

test "whatever I undo or redo, a path that I only draw on from itself has no hole" (seed: u64) {
  var screen = after(""), rng = random.new(seed)
  keys = "hjjkllHJKLddo5e+uuuurrr".char_list()
  for _ in 0..40 {
    (key, path) = (keys[rng.below(keys.size)], screen.state.plot().path)
    is_apart = not path.is_empty() and not path.has(screen.state.cursor)
    if key == 'd' and is_apart and screen.state.drawing != :path { continue }
    screen.press("{key}")
    expect is_joined(screen.state.plot().path, skipped: screen.state.plot().stems.keys())
  }
}

// A lane could slip through a hole, so a fence may not even skip a stem.
test "nor has a fence" (seed: u64) {
  var screen = after(""), rng = random.new(seed)
  keys = "hjjkllHJKLood5e+uuuurrr".char_list()
  for _ in 0..40 {
    (key, fence) = (keys[rng.below(keys.size)], screen.state.plot().obstacles)
    is_apart = not fence.is_empty() and not fence.has(screen.state.cursor)
    if key == 'o' and is_apart and screen.state.drawing != :obstacle { continue }
    screen.press("{key}")
    expect is_joined(screen.state.plot().obstacles, skipped: [])
  }
}

test "the last hundred changes can be undone" {
  expect after("7" + "45".repeat(50) + "u".repeat(101)).shows("age 7")
}

test "whatever keys are pressed, undoing them all gives the map back" (
  sketch: Sketch,
  choices: List<u8>,
) {
  var screen = Screen.new(sketch.to_plot())
  keys = "hjklLJ0359xdommasc+-egvnybur\t\r\x1b".char_list()
  for choice in choices.first_items(60) {
    screen.press("{keys[choice % keys.size]}")
    if screen.state.is_plan_behind() { screen.wait(1s) }
    map = screen.state.plot()
    expect map.contains(screen.state.cursor) and screen.state.plan().cuts == Plan.new(map).cuts
  }

  for _ in choices.first_items(60) { screen.state.undo() }
  expect screen.state.plot() == sketch.to_plot()
}

// What README.md's table of keys says, with a plain list of maps for undo. It relies on Plot's and
// Plan's proved functions, and on nothing of App's.
type Model {
  map: Plot,
  cursor: Spot = Spot { x: 0, y: 0 },
  drawing: Drawing? = none,
  // What a new stem starts from.
  usual: Stem,
  past: List<Pressed> = [],
  undone: List<Pressed> = [],
}

// A key that changed the map, what was being drawn, where the cursor was before and after it, and
// what a new stem started from until then.
data Pressed {
  key: Char,
  drawing: Drawing?,
  before: Plot,
  after: Plot,
  began: Spot,
  ended: Spot,
  usual: Stem,
}

fn Pressed.is_step(self) -> Bool { @key is 'h' | 'j' | 'k' | 'l' | 'L' }
fn Pressed.maps_stem(self) -> Bool { @key is '0'..='9' | 'T' | 't' | '\r' }

fn Model.press(edit self, key: Char) {
  if key == 'u' {
    pressed = @past.pop() else return
    if not pressed.is_step() or pressed.drawing != @drawing { @drawing = none }
    (@map, @cursor) = (pressed.before, if @drawing is none { pressed.ended } else { pressed.began })
    if pressed.maps_stem() { @usual = pressed.usual }
    @undone.push(pressed)
  } else if key == 'r' {
    pressed = @undone.pop() else return
    if not pressed.is_step() or pressed.drawing != @drawing { @drawing = none }
    (@map, @cursor) = (pressed.after, pressed.ended)
    if pressed.maps_stem() { @usual = pressed.after.stems[pressed.ended] }
    @past.push(pressed)
  } else {
    (before, began, usual) = (copy @map, @cursor, @usual)
    @apply(key) catch _ {}  // A refusal changes nothing.
    if @map == before { return }
    @past.push(Pressed {
      key,
      drawing: @drawing,
      before,
      after: @map,
      began,
      ended: @cursor,
      usual,
    })

    @undone.clear()
  }
}

fn Model.apply(edit self, key: Char) {
  match key {
    'h' => @walk(-1, 0)
    'j' => @walk(0, 1)
    'k' => @walk(0, -1)
    'l' => @walk(1, 0)
    'L' => for _ in 0..10 { @walk(1, 0) }
    'd' | 'o' => {
      asked: Drawing = if key == 'd' { :path } else { :obstacle }
      @drawing = if @drawing == asked { none } else { asked }
      @walk(0, 0)
    }
    'x' => @map.erase(@cursor)
    'm' if @map.marked.has(@cursor) => @map.unmark(@cursor)
    'm' => @map.mark(@cursor)
    'a' => if Plan.new(@map).way_out(@cursor) is some(way) {
      for spot in way.lane.squares() {
        if @map.stems.get(spot) is some(stem) and @map.is_old_enough(stem) { @map.mark(spot) }
      }
    }
    's' => for spot in suggestions.suggest(Plan.new(@map)) { @map.mark(spot) }
    'c' => @map.clear_marks()
    '+' => @map.set_cutting_age(@map.cutting_age + 1)
    '-' => @map.set_cutting_age(max(@map.cutting_age - 1, 1))
    'e' => {
      ClearGround { north, east, south, west } = @map.clear_ground
      all = if north > 0 or east > 0 or south > 0 or west > 0 { 0 } else { 99 }
      @map.set_clear_ground(ClearGround { north: all, east: all, south: all, west: all })
    }
    'g' => @map.set_clear_ground(ClearGround { ..@map.clear_ground, north: 2, south: 0 })
    'n' => @map = Plan.new(@map).next_year(:planned)
    'b' if not Plan.new(@map).blocked().is_empty() => @map = @map.next_year(@map.marked)
    'b' | 'v' | 'p' => {}
    'T' => @put_stem(Stem { year: 2022, thickness: 120 })
    't' => @put_stem(Stem { year: 2021, thickness: 12 })
    '\r' => @put_stem(@offered())
    else => {
      age = key.to_digit(10) else panic("the model has no such key")
      @put_stem(Stem { year: @map.year - age, thickness: @offered().thickness })
    }
  }
}

fn Model.offered(self) -> Stem { @map.stems.get(@cursor) else @usual }

fn Model.put_stem(edit self, stem: Stem) {
  @map.put_stem(@cursor, stem)
  @usual = stem
}

fn Model.walk(edit self, east: Int, south: Int) {
  next = @cursor.moved(east, south)
  if not @map.contains(next) { return }
  @cursor = next
  if @drawing == :path and not @map.stems.has(next) { @map.lay_path(next) }
  if @drawing == :obstacle { @map.put_obstacle(next) }
}

// Some of the model's keys stand for all that's typed in a box.
fn typed_for(key: Char) -> Text {
  match key {
    'n' => "ny"
    'b' => "nb"
    'g' => "g2\r\r0\r\r"
    'T' => "\r2022\r120\r"
    't' => "\r2021\r12\r"
    '\r' => "\r\r\r"
    else => "{key}"
  }
}

fn expect_keys_as_modelled(sketch: Sketch, seed: u64, choices: Str) {
  // A sketch's stems are mapped row by row.
  map = sketch.to_plot()
  last = map.stems.entry_list().max_by(each => (each.key.y, each.key.x))
  usual = Stem { year: 2027, thickness: last?.value.thickness else 50 }
  var screen = Screen.new(map), model = Model { map, usual }, rng = random.new(seed)
  keys = choices.char_list()
  for _ in 0..30 {
    key = keys[rng.below(keys.size)]
    screen.press(typed_for(key))
    if screen.state.dialog is not :closed { screen.press("\x1b") }
    model.press(key)
    expect screen.state.plot() == model.map and screen.state.cursor == model.cursor
    expect screen.state.drawing == model.drawing
    expect screen.state.likely_stem() == model.offered()
  }
}

test "each key changes the map as a plain model says" (sketch: Sketch, seed: u64) {
  expect_keys_as_modelled(sketch, seed, "hjjkllL0369doxmmaasc+-egnbvpuuurr")
}

test "so do the keys that map stems, however they're undone and redone" (
  sketch: Sketch,
  seed: u64,
) {
  expect_keys_as_modelled(sketch, seed, "hjllTt\r\r36xemnduuuurrr")
}

// An edit to the stem in one of the first eight squares, or a harvest of it.
type Chore = maps(plot.Millimetres) | erases | harvests

fn Chore.keys(self) -> Text {
  match self {
    :maps(thickness) => "\r2020\r{thickness}\r"
    :erases => "x"
    :harvests => "mny"
  }
}

// `standing` has each stem's square and thickness, in the order that they were first mapped.
test "after any work and a restart, a new stem is as thick as the last one that still stands" (
  chores: List<(u8, Chore)>,
) {
  var screen = after("e"), standing = List<(Int, plot.Millimetres)>()
  for (place, chore) in chores.first_items(20) {
    x: Int = place % 8
    screen.press("H" + "l".repeat(x) + chore.keys())
    if chore is not :maps(_) { standing.retain(each => each.0 != x) }
    if chore is :maps(thickness) {
      if edit standing.first_where(each => each.0 == x) is some(corrected) {
        corrected.1 = thickness
      } else {
        standing.push((x, thickness))
      }
    }

    var reopened = Screen.new(json.decode<Plot>(json.encode(screen.state.plot())))
    reopened.press("j4")
    expect reopened.state.plot().stems[Spot { x: 0, y: 1 }].thickness
      == (standing.last().map(each => each.1) else 50)
  }
}

test "there's no year before 1000 or after 9999, and the grower is told" {
  (year, keys, warning) =
    each((1000, "1", "before the year 1000"), (9999, "ny", "after the year 9999"))
  var screen = Screen.new(Plot.new(plot.Year(year), 1, 1))
  screen.press(keys)
  expect screen.shows(warning) and screen.state.plot() == Plot.new(plot.Year(year), 1, 1)
}

test "the main keys fit on the last line, and ? explains them all" {
  expect after("").shows("? help") and after("").shows("q quit")
  expect after("?").shows("change the cutting age") and after("?").shows("a new gap")
  expect after("?").shows("g set the clear ground")
    and after("?").shows("o start or stop obstacles")
  expect after("?").shows("XX an obstacle") and not after("?").shows("…")
  for key in ["\x1b", "?", "q"] { expect after("?{key}").state.dialog is :closed }
}

test "e lets a stem fall past the edge" {
  expect Screen.new(drawn("X.\n..")).shows("Blocked. Obstacles or edges")
  screen = after("e", on: drawn("X.\n.."))
  expect screen.shows("To cut 1") and screen.shows("open edges")
  expect screen.shows("Check that the ground there is clear")
  expect after("ee").shows("only inside the plot") and not after("ee").shows("open edges")
}

test "g sets the clear ground that a stem needs, and one u takes back all four figures" {
  var screen = after("5m", on: patch)
  expect screen.figures() == (0, 0, 0, 0) and screen.shows("Marked but blocked 1")
  screen.press(setting(9, 0, 0, 0))
  expect screen.shows("Marked but blocked 1")
  screen.press(setting(10, 0, 0, 0))
  expect screen.falls() == ["N"] and screen.state.dialog is :closed
  screen.press("u")
  expect screen.figures() == (9, 0, 0, 0)
  screen.press(setting(1, 2, 3, 4) + "u")
  expect screen.figures() == (9, 0, 0, 0)
  screen.press("r")
  expect screen.figures() == (1, 2, 3, 4)
  expect after("j5m" + setting(9, 0, 0, 0), on: patch).falls() == ["N"]
}

test "the box shows the figures, Enter keeps each as shown, and Esc cancels" {
  var screen = after(setting(1, 8, 99, 2) + "g")
  for shown in ["North 1 ", "East 8 ", "South 99 ", "West 2 "] { expect screen.shows(shown) }
  screen.press("\r 0\r\r\r")
  expect screen.figures() == (1, 0, 99, 2)
  screen.press("g5\r5\r5\r5\x1b")
  expect screen.figures() == (1, 0, 99, 2) and screen.state.dialog is :closed

  // Keeping all four isn't a change.
  screen.press("g\r\r\r\ru")
  expect screen.figures() == (1, 8, 99, 2)
}

test "of two bad figures of clear ground, the warning names the first" {
  screen = after("g100\rx\r\r\r")
  expect screen.state.notice
    == :warning("Give the clear ground to the north in whole metres, from 0 to 99.")
  expect screen.state.dialog is :clear_ground(_)
}

test "a bad figure gives a warning that names its side, changes nothing and leaves the box open" {
  (field, bad) = (each(0..4), each("100", "-1", "2.5", "x"))
  var screen = after("g" + "7\r".repeat(field) + "{bad}\r" + "7\r".repeat(3 - field))
  side = ["north", "east", "south", "west"][field]
  expect screen.shows("to the {side} in whole metres, from 0 to 99.")
  expect screen.figures() == (0, 0, 0, 0) and screen.state.dialog is :clear_ground(_)

  // Up goes back to the field, and Ctrl-U empties it.
  screen.press("\x1b[A".repeat(3 - field) + "\x157" + "\r".repeat(4 - field))
  expect screen.figures() == (7, 7, 7, 7) and screen.state.dialog is :closed
}

test "e shuts the edges if any has clear ground, and otherwise opens them all" {
  var screen = after("5m" + setting(7, 0, 0, 7), on: patch)
  expect screen.falls() == ["NW"]
  screen.press(setting(7, 0, 0, 6))
  expect screen.shows("Marked but blocked 1")
  screen.press("e")
  expect screen.figures() == (0, 0, 0, 0)
  screen.press("e")
  expect screen.figures() == (99, 99, 99, 99) and screen.shows("open edges")
}

test "the screen gives the four figures, even on the largest plot, unless all are 0 or all are 99" {
  side = each(1, 10_000)
  var screen = Screen.new(Plot.new(2027, plot.Metres(side), plot.Metres(side)))
  expect not screen.shows("Clear ground") and not screen.shows("open edges")
  screen.press(setting(10, 80, 99, 20))
  expect screen.shows("Clear ground: N 10 m, E 80 m, S 99 m, W 20 m")
    and not screen.shows("open edges")
  screen.press(setting(99, 99, 99, 99))
  expect not screen.shows("Clear ground") and screen.shows("open edges")
}

test "the figures don't hide the plot's last row" {
  expect after(setting(1, 0, 0, 0) + "JJJJ7").shows("o7")
}

test "o draws an obstacle wherever the cursor goes, until o or Esc" {
  expect after("oll").shows("XXXXXX") and after("oll").shows("Drawing an obstacle")
  screen = after(each("olol", "ol\x1bl"))
  expect screen.obstacles() == [(0, 0), (1, 0)] and not screen.shows("Drawing")
  expect after("ll4HoL").shows("XXXXo4XX") and after("ll4HoL").obstacles().size == 11
  expect not after("ll4HoL").shows("skips")
}

test "starting one kind of drawing stops the other" {
  screen = after("dlloj")
  expect screen.path() == [(0, 0), (1, 0), (2, 0)] and screen.obstacles() == [(2, 0), (2, 1)]
  expect screen.shows("Drawing an obstacle") and after("olldj").shows("Drawing the hauling path")
  expect after("olldj").path() == [(2, 0), (2, 1)] and after("olldj").obstacles().size == 3
}

test "undo and redo go on drawing an obstacle, unless they take back or repeat something else" {
  screen = after("ollluj")
  expect screen.obstacles() == [(0, 0), (1, 0), (2, 0), (2, 1)]
    and screen.state.drawing == :obstacle
  expect after("ollurj").obstacles() == [(0, 0), (1, 0), (2, 0), (2, 1)]

  // In the last three, the key that starts the drawing lays nothing, and the step is of the other
  // kind.
  for keys in ["ou", "olxu", "oodlhou", "ddolhdu", "oodluor"] {
    expect after(keys).state.drawing is none
  }
}

test "x on a shared square erases only the obstacle, and another x erases the rest" {
  var screen = after("5ldldohho")
  expect screen.path() == [(1, 0), (2, 0)] and screen.obstacles() == [(0, 0), (1, 0), (2, 0)]
  expect screen.shows("o5XXXX") and screen.shows("Obstacle") and screen.shows("2022, age 5")
  screen.press("x")
  expect screen.shows("1 stem mapped") and screen.shows("Standing 1")
  expect screen.obstacles() == [(1, 0), (2, 0)] and not screen.shows("Obstacle")
  screen.press("llx")
  expect screen.path() == [(1, 0), (2, 0)] and screen.obstacles() == [(1, 0)]
  screen.press("x")
  expect screen.path() == [(1, 0)]
}

test "a fence leaves a stem no lane and no suggestion, until there's a way through it" {
  var screen = after("5m", on: strip)
  expect screen.falls() == ["E"]
  screen.press("Lojo")
  expect screen.obstacles() == [(10, 0), (10, 1)] and screen.shows("Marked but blocked 1")
  screen.press("\t")
  expect screen.shows("Blocked. Obstacles or edges") and screen.shows("leave it no room.")
  expect not screen.shows("best lane") and not screen.shows("→")
  screen.press("Ljcs")
  expect screen.state.plot().marked.is_empty()
  screen.press("kxs")
  expect screen.obstacles() == [(10, 1)] and screen.falls() == ["E"]
}

test "an obstacle at a lane's tip blocks it, and one just beyond doesn't" {
  (at_tip, beyond) = (after("5mLLhoo", on: strip), after("5mLLoo", on: strip))
  expect at_tip.obstacles() == [(19, 0)] and at_tip.shows("Marked but blocked 1")
  expect beyond.obstacles() == [(20, 0)] and beyond.falls() == ["E"]
}

test "a stem falls away from its own obstacle, which still blocks others, and is there next year" {
  var screen = after("l5mh5m", on: strip)
  expect screen.falls() == ["E", "E"]
  for keys in ["loo", setting(3, 0, 0, 0)] {
    screen.press(keys)
    expect screen.falls() == ["E"] and screen.state.plan().blocked() == [Spot { x: 0, y: 0 }]
  }

  screen.press("ny")
  expect screen.shows("Plan for 2028") and screen.shows("Standing 1") and screen.shows("so far 1")
  expect screen.obstacles() == [(1, 0)] and screen.figures() == (3, 0, 0, 0)
}

const lagging = "Plan catching up"

test "the plan lags while a key is held to draw, says so, and catches up when it's let go" {
  var screen = after("5mvo", on: strip)
  for _ in 0..20 {
    screen.press("l")
    screen.wait(100ms)
    expect screen.shows("To cut 1")
    expect screen.shows("Drawing an obstacle. Move to lay it, and press o to stop. {lagging}")
  }

  // The lane that's out of date doesn't hide the fence.
  expect screen.shows("01" + "XX".repeat(20))
  screen.wait(100ms)
  expect screen.shows("Marked but blocked 1") and not screen.shows(lagging)
  expect screen.state.drawing == :obstacle
}

test "the time that queued keys take isn't a pause, so a slow plan doesn't bring on another" {
  var screen = after("5mo", on: strip)
  for _ in 0..3 {
    screen.press("lll")
    screen.session.advance(1s)
    screen.press("")
    expect screen.shows(lagging)
  }
}

test "the lag is shown beside any message, but not if nothing is marked" {
  expect after("5mdl").shows("hauling path. Move to lay it, and press d to stop. {lagging}")
  expect after("5mldh").shows("The path skips a square where a stem stands. {lagging}")
  expect not after("5ldl").shows(lagging)
}

test "stopping the drawing catches the plan up at once" {
  screen = after("5mLoj{each("o", "\x1b", "\t")}", on: strip)
  expect screen.shows("Marked but blocked 1") and not screen.shows(lagging)
}

test "the plan catches up under an open box, and the drawing goes on once that's closed" {
  var screen = after("5mLoj\r", on: strip)
  expect screen.shows(lagging)
  screen.wait(1s)
  expect screen.state.dialog is :stem(_) and not screen.shows(lagging)
  expect screen.state.plan().blocked() == [Spot { x: 0, y: 0 }]
  screen.press("\x1b")
  expect screen.state.dialog is :closed and screen.shows("Drawing an obstacle")
}

test "a fence that was only just drawn counts for s and for e" {
  screen = after("5Lojs", on: strip)
  expect screen.state.plot().marked.is_empty() and screen.shows("Nothing to suggest")
  expect after("5mLoje", on: strip).falls() == ["ESE"]
}

test "undo takes back one step, and that step's plan catches up too" {
  var screen = after("5mLjlokhou", on: strip)
  expect screen.obstacles() == [(11, 0), (11, 1)] and screen.shows(lagging)
  screen.wait(1s)
  expect screen.shows("Marked but blocked 1") and not screen.shows(lagging)
  screen.press("u")
  screen.wait(1s)
  expect screen.obstacles() == [(11, 1)] and screen.falls() == ["E"]
}

test "a best lane that may be out of date isn't shown, since a wouldn't go by it" {
  var screen = after(setting(0, 0, 0, 5) + "LLll5hhhh5hh5llll5m", on: long_strip)
  expect screen.shows("Its best lane, E,") and screen.shows("→")
  screen.press("jLoHk" + "jLk" + "jHk")
  expect screen.state.cursor == Spot { x: 20, y: 0 } and screen.shows(lagging)
  expect not screen.shows("best lane") and not screen.shows("→")
  screen.wait(1s)
  expect screen.shows("Its best lane, W,")
}

test "a fence that was only just drawn counts at the year's end" {
  var screen = after("5mLojn", on: strip)
  expect screen.shows("1 marked stem is blocked.") and screen.shows("y records 0 stems")
  screen.press("y")
  expect screen.shows("Plan for 2028") and screen.state.plot().harvested.is_empty()
}

test "typing fast does just what typing slowly does, and shows the same unless it says otherwise" (
  sketch: Sketch,
  seed: u64,
) {
  var fast = Screen.new(sketch.to_plot()), slow = Screen.new(sketch.to_plot())
  var rng = random.new(seed)
  keys = "hhjjjkklllJLddooomasp5xvnb\tuur".char_list()
  for _ in 0..20 {
    key = keys[rng.below(keys.size)]
    for typed in typed_for(key).chars {
      fast.press("{typed}")
      slow.press("{typed}")
      slow.wait(1s)
      expect fast.text == slow.text or (fast.shows(lagging) and fast.state.dialog is :closed)
    }

    if fast.state.dialog is not :closed {
      fast.press("\x1b")
      slow.press("\x1b")
    }

    map = fast.state.plot()
    expect map == slow.state.plot() and fast.state.cursor == slow.state.cursor
    expect fast.state.notice == slow.state.notice and slow.state.plan() == Plan.new(map)
    if key == 'p' { expect fast.printed == Plan.new(map) }
  }

  fast.wait(1s)
  expect fast.text == slow.text
}

// The columns of the marked stems, from the west.
fn Screen.marks(self) -> List<Int> { @state.plot().marked.map(spot => spot.x).sorted() }

// The columns of the cuts, in their order.
fn Screen.order(self) -> List<Int> { @state.plan().cuts.map(cut => cut.stump.x) }

// Presses a, which has to give this warning and leave the map as it was.
fn Screen.expect_a_to_warn(edit self, warning: Str) {
  (before, cursor) = (copy @state.plot(), @state.cursor)
  @press("a")
  expect @state.notice is :warning(_) and @shows(warning)
  expect @state.plot() == before and @state.cursor == cursor
}

test "a marks the stems in a blocked stem's lane, as one change" {
  var screen = after("5mll5ll5hhhh", on: strip)
  expect screen.shows("Its best lane, E,") and screen.shows("has 2 stems in it")
  screen.press("a")
  expect screen.shows("Marked 2 stems. This stem can now fall.")
  expect screen.order() == [4, 2, 0] and screen.falls() == ["E", "E", "E"]
  expect screen.state.cursor == Spot { x: 0, y: 0 }
  screen.press("u")
  expect screen.marks() == [0]
  screen.press("r")
  expect screen.order() == [4, 2, 0]
}

test "a keeps a mark that's in the lane already, and doesn't count it" {
  var screen = after("5mll5mll5hhhh", on: strip)
  expect screen.state.plan().is_blocked(Spot { x: 2, y: 0 })
  screen.press("a")
  expect screen.shows("Marked 1 stem. This stem can now fall.") and screen.shows("To cut 3")
}

test "a doesn't go on to the lane of a stem that it marks" {
  var screen = after("5mll5LLh5HHha", on: long_strip)
  expect screen.marks() == [0, 2] and screen.shows("Marked 1 stem. This stem is still blocked.")
  expect screen.shows("To cut 0") and screen.shows("Marked but blocked 2")
  screen.expect_a_to_warn("Every stem in this lane is marked already.")
  screen.press("lla")
  expect screen.order() == [21, 2, 0]
}

test "a warns if the stem has no best lane, and leaves nothing to undo" {
  var screen = after("5mL5m", on: strip)
  screen.expect_a_to_warn("This stem has no lane to clear.")
  screen.press("u")
  expect screen.marks() == [0]
}

test "a warns on open ground, on an unmarked stem and on a cut" {
  var screen = Screen.new(strip)
  for keys in ["", "5", "m"] {
    screen.press(keys)
    screen.expect_a_to_warn("There's no blocked stem here")
  }

  expect screen.shows("Cut 1: falls E")
}

test "a follows the best lane as the clear ground and the obstacles leave it" {
  var screen = after(setting(0, 0, 0, 5) + "LLll5hhhh5hh5llll5ma", on: long_strip)
  expect screen.marks() == [20, 22] and screen.falls() == ["E", "E"]
  screen.press("uLooH")
  expect screen.obstacles() == [(30, 0)]
  screen.press("a")
  expect screen.order() == [16, 18, 20] and screen.falls() == ["W", "W", "W"]
}

test "a leaves the stems that are below the cutting age, and says so" {
  var screen = after("5mll2ll3hhhha", on: strip)
  expect screen.marks() == [0, 4] and screen.order() == [4]
  expect screen.shows("Marked 1 stem, but not 1 below the cutting age. This stem is still blocked.")
  screen.expect_a_to_warn("Every unmarked stem in this lane is below the cutting age.")
  screen.press("-a")
  expect screen.shows("Marked 1 stem. This stem can now fall.") and screen.order() == [4, 2, 0]
}

test "all of a's report fits on the line, even for the longest lane when that's full of stems" {
  var screen = Screen.new(Plot.new(2027, 54, 1))
  screen.press("\r2020\r400\rm" + "l1l5".repeat(53) + "H".repeat(11) + "a")
  expect screen.shows(
    "Marked 53 stems, but not 53 below the cutting age. This stem is still blocked."
  )
}

// It takes the lane from the sidebar's words, and the outcome from a plan that's made afresh.
test "a marks just the old stems in the lane that's shown, and what it says is true" (
  sketch: Sketch,
  stops: List<u8>,
) {
  var screen = Screen.new(sketch.to_plot())
  for stop in stops.first_items(6) {
    blocked = screen.state.plan().blocked()
    if blocked.is_empty() { return }
    (before, stump) = (copy screen.state.plot(), blocked[stop % blocked.size])
    screen.press("HHKK" + "l".repeat(stump.x) + "j".repeat(stump.y))
    length = lane.length_for(before.stems[stump].thickness)
    unmarked = Direction.all
      .filter(direction => screen.shows("Its best lane, {direction.label},"))
      .flat_map(direction => Lane { stump, direction, length }.squares())
      .filter(spot => before.stems.has(spot) and not before.marked.has(spot))
    grown = unmarked.filter(spot => 2027 - before.stems[spot].year >= before.cutting_age)
    var expected = copy before
    for spot in grown { expected.mark(spot) }

    screen.press("a")
    expect screen.state.plot() == expected and screen.state.cursor == stump
    if grown.is_empty() {
      expect screen.state.notice is :warning(_)
      continue
    }

    falls = Plan.new(expected).cuts.any(cut => cut.stump == stump)
    young = unmarked.size - grown.size
    expect screen.shows("Marked {grown.size} stem")
    expect screen.shows("can now fall") == falls and screen.shows("is still blocked") == not falls
    expect screen.shows("but not {young} below") == (young > 0)
    screen.press("u")
    expect screen.state.plot() == before
    screen.press("r")
  }
}

test "an a that marks nothing doesn't lose what can be redone" {
  expect after("5mll5hhaullar", on: strip).marks() == [0, 2]
}

test "a does nothing under a box" {
  expect after("5mll5hh{each("?", "n", "g", "\r")}a", on: strip).marks() == [0]
}

test "the help names a, and all of it fits 80 × 24" {
  screen = after("?")
  expect screen.shows("a mark what blocks a stem") and screen.shows("q quit; all is saved")
  expect screen.shows("Keys (Esc closes this)") and screen.shows("░░ a new gap")
}

test "the map scrolls to the cursor" {
  screen = after("1LLLLLLJJJJ7")
  expect screen.shows("o7") and not screen.shows("o1") and screen.shows("29.5 m E, 19.5 m S")
}

test "a screen of any size can be drawn" (columns: u8, rows: u8) {
  var screen = after("4L5")
  screen.session.resize((Int(columns), Int(rows)))
  screen.press("j")
}
