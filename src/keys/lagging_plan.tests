// The plan lags while the map is drawn on, and catches up before anything acts on it.
import random
import ../ground { Spot }
import ../groves { Sketch }
import ../plan { Plan }
import ../screens { Screen, after, long_strip, setting, strip }
import ./model { typed_for }

const lagging = "Plan catching up"

test "the plan lags while a key is held to draw, says so, and catches up when it's let go" {
  var screen = after("5mvo", on: strip)
  for _ in 0..20 {
    screen.press("l")
    screen.wait(100ms)
    expect screen.shows("To cut 1")
    expect screen.shows("Drawing an obstacle. Move to lay it, and press o to stop. {lagging}")
  }

  // The lane that's out of date doesn't hide the fence.
  expect screen.shows("01" + "XX".repeat(20))
  screen.wait(100ms)
  expect screen.shows("Marked but blocked 1") and not screen.shows(lagging)
  expect screen.state.drawing == :obstacle
}

test "the time that queued keys take isn't a pause, so a slow plan doesn't bring on another" {
  var screen = after("5mo", on: strip)
  for _ in 0..3 {
    screen.press("lll")
    screen.session.advance(1s)
    screen.press("")
    expect screen.shows(lagging)
  }
}

test "the lag is shown beside any message, but not if nothing is marked" {
  expect after("5mdl").shows("hauling path. Move to lay it, and press d to stop. {lagging}")
  expect after("5mldh").shows("The path skips a square where a stem stands. {lagging}")
  expect not after("5ldl").shows(lagging)
}

test "stopping the drawing catches the plan up at once" {
  screen = after("5mLoj{each("o", "\x1b", "\t")}", on: strip)
  expect screen.shows("Marked but blocked 1") and not screen.shows(lagging)
}

test "the plan catches up under an open box, and the drawing goes on once that's closed" {
  var screen = after("5mLoj\r", on: strip)
  expect screen.shows(lagging)
  screen.wait(1s)
  expect screen.state.dialog is :stem(_) and not screen.shows(lagging)
  expect screen.state.plan().blocked() == [Spot { x: 0, y: 0 }]
  screen.press("\x1b")
  expect screen.state.dialog is :closed and screen.shows("Drawing an obstacle")
}

test "a fence that was only just drawn counts for s and for e" {
  screen = after("5Lojs", on: strip)
  expect screen.state.plot().marked.is_empty() and screen.shows("Nothing to suggest")
  expect after("5mLoje", on: strip).falls() == ["ESE"]
}

test "undo takes back one step, and that step's plan catches up too" {
  var screen = after("5mLjlokhou", on: strip)
  expect screen.obstacles() == [(11, 0), (11, 1)] and screen.shows(lagging)
  screen.wait(1s)
  expect screen.shows("Marked but blocked 1") and not screen.shows(lagging)
  screen.press("u")
  screen.wait(1s)
  expect screen.obstacles() == [(11, 1)] and screen.falls() == ["E"]
}

test "a best lane that may be out of date isn't shown, since a wouldn't go by it" {
  var screen = after(setting(0, 0, 0, 5) + "LLll5hhhh5hh5llll5m", on: long_strip)
  expect screen.shows("Its best lane, E,") and screen.shows("→")
  screen.press("jLoHk" + "jLk" + "jHk")
  expect screen.state.cursor == Spot { x: 20, y: 0 } and screen.shows(lagging)
  expect not screen.shows("best lane") and not screen.shows("→")
  screen.wait(1s)
  expect screen.shows("Its best lane, W,")
}

test "a fence that was only just drawn counts at the year's end" {
  var screen = after("5mLojn", on: strip)
  expect screen.shows("1 marked stem is blocked.") and screen.shows("y records 0 stems")
  screen.press("y")
  expect screen.shows("Plan for 2028") and screen.state.plot().harvested.is_empty()
}

test "typing fast does just what typing slowly does, and shows the same unless it says otherwise" (
  sketch: Sketch,
  seed: u64,
) {
  var fast = Screen.new(sketch.to_plot()), slow = Screen.new(sketch.to_plot())
  var rng = random.new(seed)
  keys = "hhjjjkklllJLddooomasp5xvnb\tuur".char_list()
  for _ in 0..20 {
    key = keys[rng.below(keys.size)]
    for typed in typed_for(key).chars {
      fast.press("{typed}")
      slow.press("{typed}")
      slow.wait(1s)
      expect fast.text == slow.text or (fast.shows(lagging) and fast.state.dialog is :closed)
    }

    if fast.state.dialog is not :closed {
      fast.press("\x1b")
      slow.press("\x1b")
    }

    map = fast.state.plot()
    expect map == slow.state.plot() and fast.state.cursor == slow.state.cursor
    expect fast.state.notice == slow.state.notice and slow.state.plan() == Plan.new(map)
    if key == 'p' { expect fast.printed == Plan.new(map) }
  }

  fast.wait(1s)
  expect fast.text == slow.text
}
