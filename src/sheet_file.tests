import system { FakeDisk }
import tasks
import ./plot { Plot }

test "a heading has the map's path, and a file's name has its parts" {
  (typed, name, file) = each(
    ("/home/mei/grove.json", "/home/mei/grove", "home-mei-grove-2027.html"),
    ("../../north/grove.json", "../../north/grove", "north-grove-2027.html"),
    ("./.././.old/grove.txt", "../.old/grove.txt", ".old-grove.txt-2027.html"),
    ("north/.json", "north/", "north-2027.html"),
    ("竹林/東.json", "竹林/東", "竹林-東-2027.html"),
  )
  expect plot_name(typed) == name and file_name(name, 2027) == file
}

test "a map with no folder is named as it always was, however odd its name" {
  name = each("grove", "my grove", "grove.json", "", ".", "..")
  expect plot_name(each("", "./") + "{name}.json") == name
  expect file_name(name, 2027) == "{name}-2027.html"
}

// Returns whether it was written.
fn try_to_print(name: Str) -> Bool {
  harvest = Plan.new(Plot.new(2027, 1, 1))
  save(name, harvest, Gaps.new(harvest)) catch _ { return false }
  true
}

test "in whatever order two prints to one name overlap, just one is written, and it's kept"
    with Fs, Disk, FileInfo, FileControl = FakeDisk.new() {
  names = ["north/grove", "north-grove"]
  written = simulate(only: [], () => tasks.map(names, name => try_to_print(name)))
  expect written[0] != written[1]
  winner = names[if written[0] { 0 } else { 1 }]
  expect io.read("north-grove-2027.html").contains("<h1>{winner}: harvest")
}

test "a failing disk never lets my notes be taken for a free name"
    with Fs, Disk, FileInfo, FileControl = FakeDisk.new() {
  io.save("grove-2027.html", "my notes")
  expect not simulate(() => try_to_print("grove"))
  expect io.read_text("grove-2027.html") == "my notes"
}
