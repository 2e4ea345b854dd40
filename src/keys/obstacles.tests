// Drawing and erasing obstacles, and what they block.
import ../ground { Spot }
import ../screens { after, setting, strip }

test "o draws an obstacle wherever the cursor goes, until o or Esc" {
  expect after("oll").shows("XXXXXX") and after("oll").shows("Drawing an obstacle")
  screen = after(each("olol", "ol\x1bl"))
  expect screen.obstacles() == [(0, 0), (1, 0)] and not screen.shows("Drawing")
  expect after("ll4HoL").shows("XXXXo4XX") and after("ll4HoL").obstacles().size == 11
  expect not after("ll4HoL").shows("skips")
}

test "starting one kind of drawing stops the other" {
  screen = after("dlloj")
  expect screen.path() == [(0, 0), (1, 0), (2, 0)] and screen.obstacles() == [(2, 0), (2, 1)]
  expect screen.shows("Drawing an obstacle") and after("olldj").shows("Drawing the hauling path")
  expect after("olldj").path() == [(2, 0), (2, 1)] and after("olldj").obstacles().size == 3
}

test "undo and redo go on drawing an obstacle, unless they take back or repeat something else" {
  screen = after("ollluj")
  expect screen.obstacles() == [(0, 0), (1, 0), (2, 0), (2, 1)]
    and screen.state.drawing == :obstacle
  expect after("ollurj").obstacles() == [(0, 0), (1, 0), (2, 0), (2, 1)]

  // In the last three, the key that starts the drawing lays nothing, and the step is of the other
  // kind.
  for keys in ["ou", "olxu", "oodlhou", "ddolhdu", "oodluor"] {
    expect after(keys).state.drawing is none
  }
}

test "x on a shared square erases only the obstacle, and another x erases the rest" {
  var screen = after("5ldldohho")
  expect screen.path() == [(1, 0), (2, 0)] and screen.obstacles() == [(0, 0), (1, 0), (2, 0)]
  expect screen.shows("o5XXXX") and screen.shows("Obstacle") and screen.shows("2022, age 5")
  screen.press("x")
  expect screen.shows("1 stem mapped") and screen.shows("Standing 1")
  expect screen.obstacles() == [(1, 0), (2, 0)] and not screen.shows("Obstacle")
  screen.press("llx")
  expect screen.path() == [(1, 0), (2, 0)] and screen.obstacles() == [(1, 0)]
  screen.press("x")
  expect screen.path() == [(1, 0)]
}

test "a fence leaves a stem no lane and no suggestion, until there's a way through it" {
  var screen = after("5m", on: strip)
  expect screen.falls() == ["E"]
  screen.press("Lojo")
  expect screen.obstacles() == [(10, 0), (10, 1)] and screen.shows("Marked but blocked 1")
  screen.press("\t")
  expect screen.shows("Blocked. Obstacles or edges") and screen.shows("leave it no room.")
  expect not screen.shows("best lane") and not screen.shows("→")
  screen.press("Ljcs")
  expect screen.state.plot().marked.is_empty()
  screen.press("kxs")
  expect screen.obstacles() == [(10, 1)] and screen.falls() == ["E"]
}

test "an obstacle at a lane's tip blocks it, and one just beyond doesn't" {
  (at_tip, beyond) = (after("5mLLhoo", on: strip), after("5mLLoo", on: strip))
  expect at_tip.obstacles() == [(19, 0)] and at_tip.shows("Marked but blocked 1")
  expect beyond.obstacles() == [(20, 0)] and beyond.falls() == ["E"]
}

test "a stem falls away from its own obstacle, which still blocks others, and is there next year" {
  var screen = after("l5mh5m", on: strip)
  expect screen.falls() == ["E", "E"]
  for keys in ["loo", setting(3, 0, 0, 0)] {
    screen.press(keys)
    expect screen.falls() == ["E"] and screen.state.plan().blocked() == [Spot { x: 0, y: 0 }]
  }

  screen.press("ny")
  expect screen.shows("Plan for 2028") and screen.shows("Standing 1") and screen.shows("so far 1")
  expect screen.obstacles() == [(1, 0)] and screen.figures() == (3, 0, 0, 0)
}
