// Going on to next year.
import ../ground { Spot }
import ../groves { Sketch, drawn }
import ../plan { Plan }
import ../plot { Plot }
import ../screens { Screen, after, strip }

test "n asks, and then carries the standing stems into next year" {
  var screen = after("2L5mn")
  expect screen.shows("Finish 2027 and plan 2028?") and screen.shows("records 1 stem as harvested")
  screen.press("yH")
  expect screen.shows("Plan for 2028")
    and screen.shows("2025, age 3")
    and screen.shows("Old enough to cut")
  expect screen.shows("2 stems mapped") and screen.shows("Standing 1") and screen.shows("so far 1")
  expect after("2L5mn\x1by").state.plot().year == 2027
}

test "going on to next year counts a blocked stem among those that stay" {
  var screen = after("n", on: drawn("Xy........X.\n............"))
  expect screen.shows("records 1 stem as harvested") and screen.shows("2 into next year")
  screen.press("y")
  expect screen.shows("Harvested 1 stem.")
}

test "b records a blocked stem that I brought down anyway, and u takes that back" {
  var screen = after("5ml1j5mn", on: strip)
  before = copy screen.state.plot()
  screen.press("b")
  next = screen.state.plot()
  expect next.stems.entry_list().map(each => (each.key, Int(each.value.year)))
    == [(Spot { x: 1, y: 0 }, 2026)]
  expect next.harvested.map(each => Int(each.year)) == [2027, 2027]
  expect next.mapped == 3 and next.marked.is_empty()
  expect screen.shows("Plan for 2028") and screen.shows("Harvested 2 stems.")

  screen.press("u")
  expect screen.state.plot() == before and before.marked.size == 2
  expect screen.shows("Plan for 2027") and screen.shows("Standing 3")
  screen.press("ny")
  expect screen.shows("Standing 2") and screen.shows("Harvested so far 1")
}

test "the year's-end box says how many stems are blocked, and what each key would do" {
  screen = after("5ml1j5mn", on: strip)
  expect screen.shows("1 marked stem is blocked.")
  expect screen.shows("y records 1 stem as harvested") and screen.shows("carries 2 into next year")
  expect screen.shows("b records 2 stems as harvested") and screen.shows("carries 1 into next year")
}

test "b records a stem that became blocked when I unmarked one that I didn't cut" {
  next = after("5ml5mmnb", on: strip).state.plot()
  expect next.harvested.map(each => each.spot) == [Spot { x: 0, y: 0 }]
  expect next.year == 2028 and next.stems.keys() == [Spot { x: 1, y: 0 }]
}

test "with nothing blocked, the box doesn't offer b, and b does nothing" {
  screen = after("5mnb", on: strip)
  expect screen.text == after("5mn", on: strip).text and not screen.shows(" b ")
  expect screen.state.dialog is :next_year and screen.state.plot().year == 2027
}

test "the year's-end box says to unmark by place, whether or not a stem is blocked" {
  screen = after(each("5mn", "5ml1j5mn"), on: strip)
  expect screen.shows("unmark by place, not by number.") and screen.shows("not yet")
  expect not screen.shows("…")
}

// Whether the plan could have felled them makes no difference to the stems that I say I cut.
test "whichever old stems I cut, the year's end records just those, and carries on the rest" (
  sketch: Sketch,
) {
  last = sketch.to_plot()
  planned = Plan.new(last).cuts.map(cut => cut.stump)
  blocked = last.marked.size - planned.size
  key = each("y", if blocked > 0 { "b" } else { "by" })
  cut = Set.of(if key == "y" { planned } else { last.marked.keys() })
  var screen = Screen.new(last)
  screen.press("n")
  offered = screen.text
  screen.press(key)

  next = screen.state.plot()
  stems = last.stems.entry_list()
  expect next.harvested == stems
    .filter(each => cut.has(each.key))
    .map(each => plot.Harvested { spot: each.key, stem: each.value, year: 2027 })
  expect next.stems.entry_list() == stems.filter(each => not cut.has(each.key))
  expect next.year == 2028 and next.mapped == stems.size and next.marked.is_empty()

  // What I was told, before and after, is what happened.
  count = cut.size.with_noun("stem", "stems")
  expect screen.shows("Harvested {count}.") and screen.state.dialog is :closed
  if blocked > 0 {
    expect offered.contains(" {blocked.with_noun("marked stem is", "marked stems are")} blocked.")
    offer = offered.cut_text("{key} records ").1 else panic("the box doesn't offer it")
    expect offer.starts_with("{count} as harvested")
    expect offer.cut_text("carries ").1 is some(left) and left.starts_with("{next.stems.size} into")
  }

  screen.press("u")
  expect screen.state.plot() == last
}

test "a grower who chose 5 isn't offered younger stems next year" {
  screen = after("++eL2L3nys")
  expect screen.shows("Plan for 2028, 30 × 20 m, open edges") and screen.shows("Harvest at age 5")
  expect screen.shows("Nothing to suggest") and screen.state.plot().marked.is_empty()
}

test "each harvest keeps its own year" {
  harvested = after("L5mnyL7mnynyH3mny").state.plot().harvested
  expect harvested.map(each => (each.spot.x, Int(each.stem.year), Int(each.year)))
    == [(10, 2022, 2027), (20, 2021, 2028), (10, 2027, 2030)]
}

test "a new shoot in a harvested stem's place adds to the total, and an erased one doesn't" {
  expect after("5mny0").shows("2 stems mapped")
  expect after("5mny01xx").shows("1 stem mapped")
}

test "there's no year before 1000 or after 9999, and the grower is told" {
  (year, keys, warning) =
    each((1000, "1", "before the year 1000"), (9999, "ny", "after the year 9999"))
  var screen = Screen.new(Plot.new(plot.Year(year), 1, 1))
  screen.press(keys)
  expect screen.shows(warning) and screen.state.plot() == Plot.new(plot.Year(year), 1, 1)
}
