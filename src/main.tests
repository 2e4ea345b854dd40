// These tests run the real main on a simulated machine.
import sim
import tasks
import extra/tui
import server/scenarios {
  HostProcess, becomes_true, main_host, read_file, read_file_bytes, remove_file, run_command,
  start_command, write_file,
}
import ./clear_ground { ClearGround, closed_edges, open_edges }
import ./plan { Plan }
import ./printouts { printed, table_rows }

fn screen(process: HostProcess) -> Text {
  var pane = tui.Pane.new(80, 24, 0)
  _ = pane.push(process.terminal_output().bytes)
  pane.frame(0).text().words().list().join(" ")
}

// Types the keys, and waits for the screen to show the text.
fn press(process: HostProcess, keys: Str, expected: Str) {
  process.type_text(keys)
  expect becomes_true(5s, () => screen(process).contains(expected))
}

fn start(arguments: Str) -> HostProcess {
  process = start_command(arguments, has_terminal: true)
  press(process, "", "Plan for")
  process
}

fn quit_after(arguments: Str, keys: Str) {
  process = start(arguments)
  process.type_text("{keys}q")
  expect process.wait_for_exit(5s) == 0
}

fn saved_plot() -> Plot {
  json.decode<Plot>(read_file("grove.json") else panic("nothing is saved"))
}

// The JSON that it printed after leaving the screen.
fn printed_map(process: HostProcess) -> Text {
  output = process.terminal_output().cut_text("\x1b[?1049l").1 else panic("it kept the screen")
  output.lines()[0]
}

test "the map is there again in the next run" with scenarios {
  scenarios.run(main, autostart: false, () => {
    quit_after("grove.json --year 2031 --width 12", "4ml1jdlld+")
    press(start("grove.json"), "", "Plan for 2031, 12 × 20 m")
    map = saved_plot()
    expect (map.stems.size, map.marked.size, map.path.size, map.cutting_age) == (2, 1, 3, 4)
  })
}

test "a digit maps a stem as thick as the last one, even if that was in the last run"
    with scenarios {
  scenarios.run(main, autostart: false, () => {
    quit_after("grove.json", "\r2020\r120\r")
    quit_after("grove.json", "l5")
    expect saved_plot().stems.values().map(stem => Int(stem.thickness)) == [120, 120]
  })
}

test "the last key is saved after Ctrl-C, SIGTERM or a hangup" with scenarios {
  way = each(0..3)
  scenarios.run(main, autostart: false, () => {
    process = start("grove.json")
    press(process, "4", "Standing 1")
    match way {
      0 => process.type_text("\x03")
      1 => process.signal(:term)
      else => process.signal(:hup)
    }

    expect process.wait_for_exit(10s) == [130, 143, 129][way]
    expect process.terminal_output().contains("\x1b[?1049l")  // The shell's screen is put back.
    expect saved_plot().stems.size == 1
  })
}

test "a change is saved within a second, so a kill doesn't lose it" with scenarios {
  scenarios.run(main, autostart: false, () => {
    process = start("grove.json")
    press(process, "4", "Standing 1")
    _ = tasks.sleep(1s)
    process.signal(:kill)
    expect saved_plot().stems.size == 1
  })
}

test "the last key is saved before Ctrl-Z suspends the program" with scenarios {
  scenarios.run(main, autostart: false, () => {
    quit_after("grove.json", "")
    process = start("grove.json")
    process.type_text("4\x1a")
    expect becomes_true(5s, () => process.terminal_output().contains("\x1b[?1049l"))
    process.signal(:kill)
    expect saved_plot().stems.size == 1
  })
}

type Leaving = ctrl_c | ctrl_z | closed_input | sigterm | sighup | sigint | sigquit

test "however the program gives up the screen, and whatever is open, the map is saved at once"
    with scenarios {
  sim.set_max_delay(0ms)  // Otherwise the save itself would take time.
  (way, last_key) = (each(Leaving.all), each("", "d", "o", "\r", "g", "n", "?"))
  scenarios.run(main, autostart: false, () => {
    quit_after("grove.json", "")
    process = start("grove.json")

    // These waits are too short for the next regular save.
    process.type_text("4{last_key}")
    _ = tasks.sleep(10ms)
    expect saved_plot().stems.is_empty()
    match way {
      :ctrl_c => process.type_text("\x03")
      :ctrl_z => process.type_text("\x1a")
      :closed_input => process.close_input()
      :sigterm => process.signal(:term)
      :sighup => process.signal(:hup)
      :sigint => process.signal(:int)
      :sigquit => process.signal(:quit)
    }

    _ = tasks.sleep(10ms)
    expect process.terminal_output().contains("\x1b[?1049l") and saved_plot().stems.size == 1
  })
}

test "a second copy doesn't overwrite the first one's work" with scenarios {
  scenarios.run(main, autostart: false, () => {
    quit_after("grove.json", "")
    (first, second) = (start("grove.json"), start("grove.json"))
    press(first, "4l4", "Standing 2")
    expect becomes_true(5s, () => saved_plot().stems.size == 2)
    press(second, "7", "Not saved: something else has changed the file")
    second.type_text("q")
    expect second.wait_for_exit(5s) == 1 and second.terminal_output().contains(`"stems":[[`)
    expect saved_plot().stems.size == 2

    // What it printed can be put in a file, and is the map that it had.
    write_file("grove.json", printed_map(second))
    press(start("grove.json"), "", "age 7")
  })
}

test "work that an older file has replaced is printed at the end" with scenarios {
  scenarios.run(main, autostart: false, () => {
    quit_after("grove.json", "4")
    older = json.encode(saved_plot())
    process = start("grove.json")
    press(process, "l5l6", "Standing 3")
    expect becomes_true(5s, () => saved_plot().stems.size == 3)
    write_file("grove.json", older)
    process.type_text("q")
    expect process.wait_for_exit(5s) == 1 and process.terminal_output().contains(`"mapped":3`)
    expect read_file("grove.json") == older
  })
}

// What something else does to the file while the program is open.
type Mishap = nothing | removes | empties | restores | puts_other_map

// Returns what it wrote, if anything. `older` is the file as the program found it.
fn Mishap.happen(self, older: Str) -> Text? {
  if self is :removes { remove_file("grove.json") }
  written: Text = match self {
    :nothing | :removes => return none
    :empties => ""
    :restores => older
    :puts_other_map => json.encode(Plot.new(2030, 5, 5))
  }

  write_file("grove.json", written)
  written
}

test "whatever happens to the file, my work ends up in it or is printed, and nobody's is overwritten"
    with scenarios {
  (mishap, last_keys) = (each(Mishap.all), each("", "l7"))
  (ending, usual_code) = each(("q", 0), ("\x03", 130))
  scenarios.run(main, autostart: false, () => {
    quit_after("grove.json", "4")
    older = read_file("grove.json") else panic("nothing is saved")
    process = start("grove.json")
    press(process, "l5", "Standing 2")
    expect becomes_true(5s, () => saved_plot().stems.size == 2)
    theirs = mishap.happen(older)
    process.type_text(last_keys + ending)
    expect process.wait_for_exit(5s) == if theirs is none { usual_code } else { 1 }

    mine = if theirs is none { saved_plot() } else { json.decode<Plot>(printed_map(process)) }
    expect mine.stems.size == if last_keys.is_empty() { 2 } else { 3 }
    expect theirs is none or read_file("grove.json") == theirs
  })
}

test "a resize is printed if the old file is put back, and saved again if the file is removed"
    with scenarios {
  is_put_back = each(true, false)
  scenarios.run(main, autostart: false, () => {
    quit_after("grove.json", "l5l5l5")
    older = read_file("grove.json") else panic("nothing is saved")
    process = start("grove.json --width 40")
    expect becomes_true(5s, () => saved_plot().width == 40)
    if is_put_back { write_file("grove.json", older) } else { remove_file("grove.json") }
    process.type_text("q")
    if is_put_back {
      expect process.wait_for_exit(5s) == 1 and read_file("grove.json") == older
      expect json.decode<Plot>(printed_map(process)).width == 40
    } else {
      expect process.wait_for_exit(5s) == 0 and saved_plot().width == 40
    }
  })
}

test "a copy that only looked at the map leaves the file to others, without complaint"
    with scenarios {
  mishap = each(Mishap.all)
  scenarios.run(main, autostart: false, () => {
    quit_after("grove.json", "4")
    process = start("grove.json")
    _ = mishap.happen(json.encode(saved_plot()))
    left = read_file("grove.json")
    process.type_text("Lvq")
    expect process.wait_for_exit(5s) == 0 and read_file("grove.json") == left
  })
}

// What a run should leave is found by making the same run with nothing in its way.
test "however a run changes the map, that's saved or printed, and otherwise the file is left alone"
    with scenarios {
  options = each("", "--width 40", "--depth 5", "--width 30", "--width 30 --depth 20 --year 2027")
  (keys, mishap) = (each("", "l5", "l5u"), each(Mishap.all))
  scenarios.run(main, autostart: false, () => {
    quit_after("grove.json --year 2027", "4")
    (found, older) = (saved_plot(), read_file("grove.json") else panic("nothing is saved"))
    quit_after("grove.json {options}", keys)
    mine = saved_plot()

    write_file("grove.json", older)
    process = start("grove.json {options}")
    process.type_text(keys)
    _ = tasks.sleep(2s)
    theirs = mishap.happen(older)
    left = read_file("grove.json")
    process.type_text("q")
    exit_code = process.wait_for_exit(5s)
    if mine == found {
      expect exit_code == 0 and read_file("grove.json") == left
    } else if theirs is none {
      expect exit_code == 0 and saved_plot() == mine
    } else {
      expect exit_code == 1 and read_file("grove.json") == theirs
      expect json.decode<Plot>(printed_map(process)) == mine
    }
  })
}

test "a save is tried again once the disk has room" with scenarios {
  scenarios.run(main, autostart: false, () => {
    process = start("grove.json")
    main_host().edit_disk(disk => disk.free_bytes = 0)
    press(process, "4", "Not saved")
    main_host().edit_disk(disk => disk.free_bytes = 1_000_000)
    expect becomes_true(5s, () => not screen(process).contains("Not saved"))
    expect saved_plot().stems.size == 1
  })
}

test "a file that isn't a valid map is refused and left alone" with scenarios {
  (good, bad) = each(
    ("\{", "shopping list"),
    (`"cutting_age":3`, `"cutting_age":5`),
    (`"thickness":50`, `"thickness":0`),
    (`"mapped":1`, `"mapped":2`),
    (`"year":2023`, `"year":23`),
    (`"x":0`, `"x":60`),
    (`"obstacles":[]`, `"obstacles":[{"x":60,"y":0}]`),
    (`"obstacles":[]`, `"obstacles":[{"x":0,"y":-1}]`),
    (`"north":0`, `"north":100`),
    (`"west":0`, `"west":-1`),
    (`"east":0`, `"east":2.5`),
    (`"south":0,`, ""),
    (`"width"`, `"owner":"Mei","width"`),
  )
  scenarios.run(main, autostart: false, () => {
    quit_after("grove.json --year 2027", "4m")
    damaged = json.encode(saved_plot()).replace(good, bad)
    write_file("grove.json", damaged)
    result = run_command("grove.json")
    expect result.exit_code == 1 and result.stderr.contains("doesn't hold a valid map")
    expect read_file("grove.json") == damaged
  })
}

// The program saved this before it had clear ground, after `5mnyl6mjdlde` on 12 × 1 m.
const earlier_map = `{"year":2028,"width":12,"depth":1,"stems":[[{"x":1,"y":0},{"year":2022,"thickness":50}]],"path":[{"x":1,"y":1},{"x":2,"y":1}],"cutting_age":3,"marked":[{"x":1,"y":0}],"has_open_edges":true,"harvested":[{"spot":{"x":0,"y":0},"stem":{"year":2022,"thickness":50},"year":2027}],"mapped":2}`

test "a map that an earlier version saved opens whole, with 99s or 0s for its edges"
    with scenarios {
  (is_open, clear) = each((true, open_edges), (false, closed_edges))
  earlier = earlier_map.replace("true", "{is_open}")
  scenarios.run(main, autostart: false, () => {
    quit_after(
      "grove.json --year 2027 --width 12 --depth 1",
      "5mnyl6mjdld" + if is_open { "e" } else { "" },
    )
    expected = saved_plot()
    write_file("grove.json", earlier)
    expect saved_plot().upgrade() == expected and expected.clear_ground == clear
    expect expected.obstacles.is_empty()

    // It's only rewritten once it changes.
    quit_after("grove.json", "l")
    expect read_file("grove.json") == earlier
    quit_after("grove.json", "4")
    expect saved_plot().stems.size == 2 and saved_plot().clear_ground == clear

    // The old setting doesn't come back to undo a later choice.
    for _ in 0..2 { quit_after("grove.json", "e") }
    expect saved_plot().clear_ground == clear and saved_plot().upgrade() == saved_plot()
  })
}

test "a damaged map of that version is still refused and left alone" with scenarios {
  (good, bad) = each(
    (`"cutting_age":3`, `"cutting_age":7`),
    (`"mapped":2`, `"mapped":3`),
    (`"x":2`, `"x":24`),
    (`"has_open_edges":true`, `"has_open_edges":99`),
  )
  scenarios.run(main, autostart: false, () => {
    write_file("grove.json", earlier_map.replace(good, bad))
    result = run_command("grove.json")
    expect result.exit_code == 1 and result.stderr.contains("doesn't hold a valid map")
    expect read_file("grove.json") == earlier_map.replace(good, bad)
  })
}

test "a file that can't be read isn't taken for a missing one" with scenarios {
  scenarios.run(main, autostart: false, () => {
    quit_after("grove.json", "4")
    main_host().edit_disk(disk => disk.denied = ["grove.json"])
    process = start_command("grove.json", has_terminal: true)
    expect process.wait_for_exit(5s) == 1
    expect (process.terminal_output() + process.stderr()).contains("can't read the map")
    main_host().edit_disk(disk => disk.denied = [])
    expect saved_plot().stems.size == 1
  })
}

test "whatever fails, a harvest is saved whole or not at all, and exit code 0 means saved"
    with scenarios {
  scenarios.run(main, autostart: false, () => {
    quit_after("grove.json --year 2027", "2L5m")
    before = saved_plot()
    after = Plan.new(before).next_year(:planned)
    exit_code = simulate(() => {
      process = start_command("grove.json", has_terminal: true)
      _ = becomes_true(
        30s,
        () => process.exit_code() is not none or screen(process).contains("Plan for"),
      )
      process.type_text("nyq")
      process.wait_for_exit(60s)
    })

    expect exit_code is not none
    expect saved_plot() == after or (saved_plot() == before and exit_code != 0)
  })
}

test "a new plot has this year's plan, and a bad option makes no file" with scenarios {
  scenarios.run(main, autostart: false, () => {
    for option in ["--year 27", "--width 0", "--depth 10001"] {
      expect run_command("grove.json {option}").exit_code == 2 and read_file("grove.json") is none
    }

    quit_after("grove.json --depth 8", "")
    expect saved_plot() == Plot.new(2027, 30, 8)
  })
}

test "a plot can be resized around its stems, but keeps its year" with scenarios {
  scenarios.run(main, autostart: false, () => {
    quit_after("grove.json --year 2027", "L4")
    expect run_command("grove.json --width 5").stderr.contains("would be outside")
    expect run_command("grove.json --year 2028").stderr.contains("that plan is for 2027")
    quit_after("grove.json --width 6 --depth 50", "")
    expect (saved_plot().width, saved_plot().depth) == (6, 50)
    quit_after("grove.json", "")
    expect (saved_plot().width, saved_plot().depth) == (6, 50)
  })
}

test "obstacles and figures are saved, and resizing keeps to both" with scenarios {
  figures = ClearGround { north: 1, east: 8, south: 99, west: 2 }
  scenarios.run(main, autostart: false, () => {
    quit_after("grove.json --year 2027", "g1\r8\r99\r2\rLLoo")
    expect saved_plot().clear_ground == figures
    quit_after("grove.json --width 35 --depth 25", "")
    expect saved_plot().clear_ground == ClearGround { ..figures, east: 3 }
    quit_after("grove.json --width 40", "")
    expect saved_plot().clear_ground == ClearGround { ..figures, east: 0 }

    before = read_file("grove.json")
    refused = run_command("grove.json --width 10")
    expect refused.exit_code == 1 and refused.stderr.contains("an obstacle would be outside")
    expect read_file("grove.json") == before

    quit_after("grove.json --width 11", "")
    expect saved_plot().width == 11
      and saved_plot().clear_ground == ClearGround { ..figures, east: 0 }
    expect saved_plot().obstacles.map(spot => (spot.x, spot.y)) == [(20, 0)]
  })
}

test "the first look in README.md shows what it says, from three stems to next year"
    with scenarios {
  scenarios.run(main, autostart: false, () => {
    process = start("grove.json --year 2027")
    press(process, "J5l1L6", "3 stems mapped")
    press(process, "JdLLds", "Marked 1 stem, the oldest first.")
    press(process, "p", "Wrote grove-2027.html. Open it in a browser to print it.")
    page = read_file("grove-2027.html") else panic("nothing is printed")
    expect table_rows(page) == ["1|5.5 m E, 5 m S|2021|50 mm|S|9.5 m|5.0 m|"]
    expect page.contains("= 3 mapped.") and page.contains("This opens 1 gap, 3.25 m² in all.")
    press(process, "\t", "Cut 1: falls S, 9.5 m")
    press(process, "ny", "Harvested 1 stem. The rest are a year older.")
    process.type_text("q")
    expect process.wait_for_exit(5s) == 0 and saved_plot().year == 2028
  })
}

test "p writes the field map to the working folder, or says why it can't" with scenarios {
  scenarios.run(main, autostart: false, () => {
    write_file("plots/readme.txt", "")
    process = start("plots/east.json --year 2027")
    press(process, "5mp", "Wrote plots-east-2027.html")
    expect read_file("plots-east-2027.html") is some(page)
      and page.contains("<h1>plots/east: harvest of 2027</h1>")

    // Printing again replaces it with the plan as it is now.
    press(process, "L7mp", "To cut 2")
    expect becomes_true(
      5s,
      () => read_file("plots-east-2027.html") is some(again) and again.contains("Cut 2 stems"),
    )

    main_host().edit_disk(disk => disk.free_bytes = 0)
    press(process, "mp", "Can't write the field map")
    expect read_file("plots-east-2027.html") is some(kept) and kept.contains("Cut 2 stems")
  })
}

test "a fence that was only just drawn is on the sheet, and the plan allows for it" with scenarios {
  scenarios.run(main, autostart: false, () => {
    process = start("grove.json --year 2027 --width 12 --depth 1")
    press(process, "5m", "Cut 1: falls E")
    press(process, "Lojp", "Wrote grove-2027.html")
    page = read_file("grove-2027.html") else panic("nothing is printed")
    expect page.contains("Cut 0 stems") and page.contains("nowhere to fall: 0 m E, 0 m S.")
    expect page.count("stroke-width='4'") == 2
  })
}

test "a drawing is saved and planned with no further key" with scenarios {
  scenarios.run(main, autostart: false, () => {
    press(start("grove.json --width 12 --depth 1"), "5mLoj", "Marked but blocked 1")
    expect becomes_true(5s, () => saved_plot().obstacles.size == 2)
  })
}

// Opens a map, types the keys and prints it. Returns the screen that says how that went.
fn print_after(map: Str, keys: Str) -> Text {
  process = start("{map} --year 2027")
  press(process, "{keys}p", "-2027.html")
  shown = screen(process)
  process.type_text("q")
  expect process.wait_for_exit(5s) == 0
  shown
}

fn heading_of(file: Str) -> Text? {
  page = try read_file(file)
  (try page.cut_text("<h1>").1).cut_text("</h1>").0
}

fn make_plot_folders() {
  for folder in ["north", "south"] { write_file("{folder}/readme.txt", "") }
}

test "maps of one name in different folders each get a field map of their own" with scenarios {
  scenarios.run(main, autostart: false, () => {
    make_plot_folders()
    for map in ["north/grove.json", "./south/grove.json", "grove.json"] { _ = print_after(map, "") }
    expect heading_of("north-grove-2027.html") == "north/grove: harvest of 2027"
    expect heading_of("south-grove-2027.html") == "south/grove: harvest of 2027"
    expect heading_of("grove-2027.html") == "grove: harvest of 2027"

    others = (read_file("north-grove-2027.html"), read_file("grove-2027.html"))
    expect print_after("south/grove.json", "5m").contains("Wrote south-grove-2027.html")
    expect read_file("south-grove-2027.html") is some(page) and page.contains("Cut 1 stem")
    expect (read_file("north-grove-2027.html"), read_file("grove-2027.html")) == others
  })
}

test "another map's sheet of the same name is left alone until I move it" with scenarios {
  scenarios.run(main, autostart: false, () => {
    make_plot_folders()
    _ = print_after("north/grove.json", "")
    first = read_file("north-grove-2027.html")
    process = start("north-grove.json --year 2027")
    press(process, "p", "Move north-grove-2027.html")
    expect first is not none and read_file("north-grove-2027.html") == first

    remove_file("north-grove-2027.html")
    press(process, "p", "Wrote north-grove-2027.html")
    expect heading_of("north-grove-2027.html") == "north-grove: harvest of 2027"
  })
}

// How a field map began before the program had obstacles or clear ground.
const earlier_opening = """
  <!doctype html>
  <html lang='en'><meta charset='utf-8'><title>grove: harvest of 2027</title><style>
    body \{ font: 10pt sans-serif; max-width: 190mm; margin: 0 auto; print-color-adjust: exact }
    h1 \{ font-size: 15pt }
    h2 \{ font-size: 12pt; break-after: avoid }
    figure \{ margin: 0; break-inside: avoid }
    svg \{ display: block; width: 100%; max-height: 190mm }
    .legend \{ font-size: 8.5pt }
    table \{ width: 100%; border-collapse: collapse }
    tr \{ break-inside: avoid }
    th, td \{ padding: 1mm 2mm; border-bottom: 0.2mm solid #999; text-align: left }
    td:nth-child(2), td:nth-child(6) \{ font-weight: bold }
  </style>

  <h1>grove: harvest of 2027</h1>
  """

test "a sheet that an earlier version printed is replaced" with scenarios {
  scenarios.run(main, autostart: false, () => {
    write_file("grove-2027.html", "{earlier_opening}\n<p>0 standing</p>\n</html>\n")
    expect print_after("grove.json", "5m").contains("Wrote grove-2027.html")
    expect read_file("grove-2027.html") is some(page) and page.contains("Cut 1 stem")
  })
}

test "the warning to move a file names it in full, even if that takes more than a line"
    with scenarios {
  folder = "far-".repeat(20)
  scenarios.run(main, autostart: false, () => {
    for file in ["{folder}/readme.txt", "{folder}-grove-2027.html"] { write_file(file, "") }
    process = start("{folder}/grove.json --year 2027")
    press(process, "p", "Move")
    expect screen(process).replace(" ", "").contains("Move{folder}-grove-2027.html")
  })
}

test "my own notes aren't replaced by a field map" with scenarios {
  scenarios.run(main, autostart: false, () => {
    write_file("grove-2027.html", "my notes")
    shown = print_after("grove.json", "")
    expect read_file("grove-2027.html") == "my notes" and shown.contains("Move grove-2027.html")
  })
}

// A map's path as it's typed, the name in its heading, and its sheet's name before the year.
const spellings: List<(Text, Text, Text)> = [
  ("grove.json", "grove", "grove"),
  (".//grove", "grove", "grove"),
  ("north/../grove.json", "north/../grove", "north-grove"),
  ("./north/./grove.json", "north/grove", "north-grove"),
  ("north//grove.json", "north//grove", "north-grove"),
  ("north-grove.json", "north-grove", "north-grove"),
  ("south/grove.json", "south/grove", "south-grove"),
  ("old.json/a./grove.json.json", "old.json/a./grove.json", "old.json-a.-grove.json"),
]

test "whichever two maps are printed, each has its own sheet, or I'm told to move the first"
    with scenarios {
  (first, first_name, first_sheet) = spellings[each(0..spellings.size)]
  (second, second_name, second_sheet) = spellings[each(0..spellings.size)]
  (first_file, second_file) = ("{first_sheet}-2027.html", "{second_sheet}-2027.html")
  scenarios.run(main, autostart: false, () => {
    make_plot_folders()
    write_file("old.json/a./readme.txt", "")
    expect print_after(first, "").contains("Wrote {first_file}")
    before = read_file(first_file)
    shown = print_after(second, "5m")
    expect heading_of(first_file) == "{first_name}: harvest of 2027"
    if first_name != second_name { expect read_file(first_file) == before }
    if first_name != second_name and first_file == second_file {
      expect shown.contains("Move {second_file}")
    } else {
      expect shown.contains("Wrote {second_file}")
      expect heading_of(second_file) == "{second_name}: harvest of 2027"
      expect read_file(second_file) is some(page) and page.contains("Cut 1 stem")
    }
  })
}

test "nothing is replaced for merely looking like this map's field map" with scenarios {
  (own, heading) = (printed(Plot.new(2027, 30, 20)), "grove: harvest of 2027")
  found: List<u8> = each(
    [],
    [0xff, 0xfe, 0],
    concat([json.encode(Plot.new(2027, 30, 20))]),
    concat([heading]),
    concat(["<!doctype html>\n<title>{heading}</title>\n<h1>{heading}</h1>\n<p>My notes</p>"]),
    concat(["Keep this copy:\n", own]),
    concat([printed(Plot.new(2026, 30, 20))]),
    concat([own.replace("<h1>grove", "<h1>east grove")]),
    concat([own.replace("grove", "Grove")]),
    concat([own.replace(heading, "{heading}: harvest of 2027")]),
  )
  scenarios.run(main, autostart: false, () => {
    write_file("grove-2027.html", found)
    shown = print_after("grove.json", "")
    expect read_file_bytes("grove-2027.html") == found and shown.contains("Move grove-2027.html")
  })
}

test "I'm told to move a folder, or a file that can't be read, that has the sheet's name"
    with scenarios {
  kept = each("grove-2027.html/notes.txt", "grove-2027.html")
  scenarios.run(main, autostart: false, () => {
    write_file(kept, "my notes")
    main_host().edit_disk(disk => disk.denied = [kept])
    expect print_after("grove.json", "").contains("Move grove-2027.html")
    main_host().edit_disk(disk => disk.denied = [])
    expect read_file(kept) == "my notes"
  })
}

test "of two maps that are printed to one name at once, one gets it and the other is warned"
    with scenarios {
  scenarios.run(main, autostart: false, () => {
    make_plot_folders()
    names = ["north/grove", "north-grove"]
    copies = names.map(name => start("{name}.json --year 2027"))
    simulate(only: [], () => {
      for process in copies { process.type_text("p") }
      expect becomes_true(30s, () => copies.all(process => screen(process).contains("-2027.html")))
    })

    winner = if screen(copies[0]).contains("Wrote") { 0 } else { 1 }
    expect screen(copies[winner]).contains("Wrote north-grove-2027.html")
    expect screen(copies[1 - winner]).contains("Move north-grove-2027.html")
    expect heading_of("north-grove-2027.html") == "{names[winner]}: harvest of 2027"
  })
}

test "the program says so if there's no terminal" with scenarios {
  scenarios.run(main, autostart: false, () => {
    result = run_command("grove.json")
    expect result.exit_code == 1 and result.stderr.contains("can't use the terminal")
  })
}
