// Field maps for tests.
import ./gaps { Gaps }
import ./plan { Plan }
import ./plot { Plot }
import ./sheet

pub fn printed(map: Plot) -> Text {
  harvest = Plan.new(map)
  sheet.field_map("grove", harvest, Gaps.new(harvest)).into_text()
}

// The rows of the cutting list, with | between their cells.
pub fn table_rows(page: Str) -> List<Text> {
  page.lines().filter(line => line.starts_with("<tr><td>")).map(line => {
    line.trim_prefix("<tr><td>☐</td><td>").trim_suffix("</td></tr>").replace("</td><td>", "|")
  })
}

// The cells of one row of the cutting list, as they're printed.
pub data ListedCut {
  number: Text,
  place: Text,
  year: Text,
  thickness: Text,
  falls: Text,
  lane: Text,
  to_path: Text,
  only_after: Text,
}

pub fn listed_cuts(page: Str) -> List<ListedCut> {
  table_rows(page).map(row => {
    [number, place, year, thickness, falls, lane, to_path, only_after] =
      row.split('|').list() else panic("a row has eight cells after its tick box")
    ListedCut { number, place, year, thickness, falls, lane, to_path, only_after }
  })
}
