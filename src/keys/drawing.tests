// Drawing the path, undo and redo while drawing, and that those leave no hole in a path or a fence.
import random
import ../drawing { Drawing }
import ../ground { Spot }
import ../groves { drawn }
import ../plot { Plot }
import ../screens { after }

test "d draws the path wherever the cursor goes, until d or Esc" {
  expect after("dllj").shows("Drawing the hauling path") and after("dllj").shows("======")
  expect after("dLjdll").state.plot().path.size == 12
  expect after("dl\x1bll").state.plot().path.size == 2
  expect after("dldx").state.plot().path.size == 1
}

test "the path skips a stem, and says so" {
  screen = after("ll4HdL")
  expect screen.shows("====o4==") and screen.shows("skips a square")
}

test "after I undo a step of path, drawing goes on from where that step began" {
  expect after("dllluj").path() == [(0, 0), (1, 0), (2, 0), (2, 1)]
  expect after("dLul").path() == [(0, 0), (1, 0)]
}

test "after I redo a step of path, drawing goes on from where that step ended" {
  screen = after("dlllurl")
  expect screen.path() == [(0, 0), (1, 0), (2, 0), (3, 0), (4, 0)] and screen.state.drawing == :path
}

test "undoing the square that d laid stops the drawing" {
  expect after("5Jdu").state.drawing is none and after("5Jdu").shows("Standing 1")
  screen = after("5Jduul")
  expect screen.path().is_empty() and screen.state.plot().stems.is_empty()
  expect screen.state.cursor == Spot { x: 1, y: 0 }
}

test "drawing stops if anything but a step is undone or redone, and goes on if nothing is" {
  for keys in ["dlxu", "dleu", "dlg1\r\r\r\ru", "dlnyu", "dleudr", "5lduhdr"] {
    expect after(keys).state.drawing is none
  }

  expect after("dlr").state.drawing == :path
    and after("du", on: drawn("==\n..")).state.drawing == :path
}

test "when I'm not drawing, undo and redo both go to where a step ended" {
  screen = after(each("dLdJu", "dLdJuJr", "dLudJr"))
  expect screen.state.cursor == Spot { x: 10, y: 0 } and screen.state.drawing is none
}

// Whether all of a line can be walked from square to square, side to side, by way of `skipped`.
fn is_joined(line: Set<Spot>, skipped: [Spot]) -> Bool {
  var reached = Set<Spot>(), waiting = copy line.keys().first_items(1)
  while waiting.pop() is some(spot) {
    if reached.has(spot) or not (line.has(spot) or skipped.has(spot)) { continue }
    reached.add(spot)
    for (east, south) in [(-1, 0), (1, 0), (0, -1), (0, 1)] {
      waiting.push(spot.moved(east, south))
    }
  }

  reached.has_all(line)
}

fn squares_of(drawing: Drawing, map: Plot) -> Set<Spot> {
  if drawing is :path { map.path } else { map.obstacles }
}

// Presses random keys, but never starts a second line of that kind away from the first.
fn expect_no_hole(drawing: Drawing, seed: u64, may_skip_stems: Bool) {
  (own_key, other_key) = if drawing is :path { ("d", "o") } else { ("o", "d") }
  keys = "hjjkllHJKL{own_key}{own_key}{other_key}5e+uuuurrr".char_list()
  var screen = after(""), rng = random.new(seed)
  for _ in 0..40 {
    (key, line) = ("{keys[rng.below(keys.size)]}", squares_of(drawing, screen.state.plot()))
    is_apart = not line.is_empty() and not line.has(screen.state.cursor)
    if key == own_key and is_apart and screen.state.drawing != drawing { continue }
    screen.press(key)
    map = screen.state.plot()
    skipped: List<Spot> = if may_skip_stems { map.stems.keys() } else { [] }
    expect is_joined(squares_of(drawing, map), skipped)
  }
}

test "whatever I undo or redo, a path that I only draw on from itself has no hole" (seed: u64) {
  expect_no_hole(:path, seed, may_skip_stems: true)
}

// A lane could slip through a hole, so a fence may not even skip a stem.
test "whatever I undo or redo, a fence that I only draw on from itself has no hole" (seed: u64) {
  expect_no_hole(:obstacle, seed, may_skip_stems: false)
}
