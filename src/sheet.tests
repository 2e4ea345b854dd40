import ./clear_ground { ClearGround, closed_edges, open_edges }
import ./groves { Sketch, drawn }
import ./plot { Plot, Stem }
import ./printouts { listed_cuts, printed, table_rows }

test "the list gives each cut, and the earlier cuts that it depends on" {
  page = printed(drawn("X..X..X.......\n=............."))
  expect table_rows(page) == [
    "1|3 m E, 0 m S|2020|1 mm|E|3.5 m|3.0 m|",
    "2|1.5 m E, 0 m S|2020|1 mm|E|3.5 m|1.6 m|1",
    "3|0 m E, 0 m S|2020|1 mm|E|3.5 m|0.5 m|1, 2",
  ]
  expect page.contains("3 standing + 0 harvested so far = 3 mapped")
}

test "the cutting order says to unmark by place" {
  order = printed(drawn("X.......\n........")).cut_text("<h2>Cutting order</h2>").1
  expect order is some(text) and text.contains("unmark by place, not by number")
}

test "the heading, the totals and the legend say what the map and the list mean" {
  var map =
    Plan.new(drawn("Xy..........o.......X...\n=.......................")).next_year(:planned)
  map.set_cutting_age(5)
  for x in [0, 12] { map.mark(Spot { x, y: 0 }) }
  page = printed(map)
  expect page.contains("3 standing + 1 harvested so far = 4 mapped.")
  expect page.contains("Cut 1 stem of age 5 and up, leaving 2.")
  expect page.contains("This opens 1 gap, 2 m² in all.")
  expect page.contains("nowhere to fall: 0 m E, 0 m S.")
  expect page.contains("● old enough, but stays. ○ too young.")
  expect page.contains(
    "✕ marked, but has nowhere to fall. Grey is the hauling path, and yellow is a new gap."
  )
  expect page.contains("arrow in a small box.")
  expect page.contains("A square in a heavy black frame is an obstacle")
  expect page.replace("</th><th>", "|")
    .contains("|No.|Place|Year|Thickness|Falls|Lane|To path|Only after<")
}

test "the sheet warns of a blocked stem, and of a lane that leaves the plot" {
  var map = drawn("X.\n..")
  expect printed(map).contains("nowhere to fall: 0 m E, 0 m S.")
    and table_rows(printed(map)).is_empty()
  map.set_clear_ground(open_edges)
  expect printed(map).contains("3.5 m, past the edge")
}

test "the sheet gives the four figures, or says that the edges are open, or says nothing of them" {
  var map = drawn("..\n..")
  map.put_stem(Spot { x: 0, y: 0 }, Stem { year: 2022, thickness: 50 })
  map.mark(Spot { x: 0, y: 0 })
  expect not printed(map).contains("Clear ground") and not printed(map).contains("open edges")
  map.set_clear_ground(open_edges)
  expect not printed(map).contains("Clear ground") and printed(map).contains("open edges")
  map.set_clear_ground(ClearGround { north: 1, east: 8, south: 99, west: 2 })
  expect printed(map).contains("Clear ground: N 1 m, E 8 m, S 99 m, W 2 m.")
  expect printed(map).contains("99 means no limit") and not printed(map).contains("open edges")

  map.set_clear_ground(ClearGround { ..closed_edges, north: 10 })
  expect printed(map).contains("Clear ground: N 10 m, E 0 m, S 0 m, W 0 m.")
  expect table_rows(printed(map)) == ["1|0 m E, 0 m S|2022|50 mm|N|9.5 m, past the edge||"]
}

test "every blocked stem is listed, from the north-west" {
  expect printed(drawn(".X\nXX"))
    .contains("fall: 0.5 m E, 0 m S; 0 m E, 0.5 m S; 0.5 m E, 0.5 m S.")
}

test "a large plot gets a page for each part with something in it, and a lane is on each that it crosses" {
  var map = Plot.new(2027, 90, 90)
  for x in [58, 179] {
    map.put_stem(Spot { x, y: 0 }, Stem { year: 2020, thickness: 1 })
  }

  map.lay_path(Spot { x: 70, y: 0 })
  map.mark(Spot { x: 58, y: 0 })
  expect printed(map).count("<svg") == 3 and printed(map).count("<line x1='1160' y1='0'") == 2

  // Its arrow stays with its number.
  expect printed(map).count("<polygon") == 1
}

test "a plot's name can't add markup" {
  harvest = Plan.new(Plot.new(2027, 1, 1))
  expect field_map("<b>", harvest, Gaps.new(harvest)).text().contains("<h1>&lt;b&gt;: harvest")
}

test "a field map is known by its own heading, and by no other" (name: Text, other: Text) {
  harvest = Plan.new(Plot.new(2027, 1, 1))
  page = field_map(name, harvest, Gaps.new(harvest)).into_text()
  expect is_field_map(page, name, 2027) and not is_field_map(page, name, 2028)
  expect is_field_map(page, other, 2027) == (other == name)
}

test "the map and the list both have the plan's numbers, places and directions" (sketch: Sketch) {
  map = sketch.to_plot()
  (page, cuts) = (printed(map), Plan.new(map).cuts)
  rows = listed_cuts(page)
  expect rows.size == cuts.size and page.count("<polygon") == cuts.size
  for at, cut in cuts {
    expect rows[at].number == "{at + 1}" and rows[at].place == cut.stump.describe()
    expect rows[at].falls == cut.direction.label

    (x, y) = (cut.stump.x * 20, cut.stump.y * 20)
    after_outline = page.cut_text("cx='{x}' cy='{y}' r='11'").1
      else page.cut_text("<rect x='{F64(x) - 9.5}' y='{F64(y) - 9.5}'").1
      else panic("it has no ring or box")
    expect after_outline.cut_text("</text>").0.ends_with(">{at + 1}")

    // The line's bearing, clockwise from north, is its point of the compass.
    line = page.cut_text("<line x1='{x}' y1='{y}' x2='").1 else panic("it has no lane")
    parts = line.first_bytes(30).split('\'').list()
    (tip_x, tip_y) = (parts[0].to_int() else panic("x2"), parts[2].to_int() else panic("y2"))
    bearing = F64(tip_x - x).atan2(F64(y - tip_y)).to_degrees()
    expect (bearing / 22.5).round().to_int().map(point => point.floor_mod(16)) == Int(cut.direction)
  }
}

test "each row describes its stem, and warns of every cut in its lane and of the edge" (
  sketch: Sketch,
) {
  map = sketch.to_plot()
  cuts = Plan.new(map).cuts
  for at, row in listed_cuts(printed(map)) {
    cut = cuts[at]
    (stem, squares) = (map.stems[cut.stump], cut.squares())
    expect row.place == "{F64(cut.stump.x) / 2.0} m E, {F64(cut.stump.y) / 2.0} m S"
    expect row.year == "{stem.year}" and row.thickness == "{stem.thickness} mm"

    edge = if squares.any(spot => not map.contains(spot)) { ", past the edge" } else { "" }
    expect row.lane == "{F64(cut.length) / 2.0} m{edge}"

    hauls = map.path.map(spot => F64(spot.x - cut.stump.x).hypot(F64(spot.y - cut.stump.y)) / 2.0)
    expect row.to_path == (hauls.min().map(haul => "{haul.to_fixed(1)} m") else "")

    var earlier = List<Text>()
    for index, other in cuts {
      if squares.has(other.stump) { earlier.push("{index + 1}") }
    }

    expect row.only_after == earlier.join(", ")
  }
}
