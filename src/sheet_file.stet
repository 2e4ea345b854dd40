// Keeps a field map in the working folder, and replaces nothing there but an earlier print of it.
import io
import ./gaps { Gaps }
import ./plan { Plan }
import ./sheet

// Something else has the field map's name.
pub data InTheWay {}

// What the heading calls a map: its path as it was typed, without ".json" or any "./".
pub fn plot_name(typed: Str) -> Text {
  name = typed.split('/').filter(part => part != ".").join("/").trim_suffix(".json")

  // Otherwise ".//grove" would pass for "/grove", which is another map.
  if typed.starts_with("/") { name } else { name[name.skip(0, "/")..] }
}

pub fn file_name(name: Str, year: Int) -> Text {
  if not name.has('/') { return "{name}-{year}.html" }
  parts = name.split('/').filter(part => part != ".." and not part.is_empty())
  "{parts.join("-")}-{year}.html"
}

pub fn save(name: Str, harvest: Plan, opened: Gaps) {
  // The file is never written without a look at what's there.
  claim never uses files except [files.read, io.update]

  year = harvest.plot.year
  path: Path = "./{file_name(name, year)}"
  page = sheet.field_map(name, harvest, opened).into_text().into_bytes()
  io.update(path, wait: 1s, found => {
    if found is some(present) and not sheet.is_field_map(present, name, year) { fail InTheWay {} }
    copy page
  }) catch io.Error(e) {
    // A folder, a pipe, a link or a protected file is refused before its contents can be judged.
    is_refused = e.reason is :is_folder | :not_file | :link | :denied
    if is_refused and not is_missing(path) { fail InTheWay {} }
    fail e
  }
}

// Returns false if that can't be told.
fn is_missing(path: Path) -> Bool {
  (io.stat_no_follow(path) is none) catch _ { false }
}
