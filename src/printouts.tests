// Field maps for tests.
import ./gaps { Gaps }
import ./plan { Plan }
import ./plot { Plot }
import ./sheet

pub fn printed(map: Plot) -> Text {
  harvest = Plan.new(map)
  sheet.field_map("grove", harvest, Gaps.new(harvest)).into_text()
}

// The rows of the cutting list, with | between their cells.
pub fn table_rows(page: Str) -> List<Text> {
  page.lines().filter(line => line.starts_with("<tr><td>")).map(line => {
    line.trim_prefix("<tr><td>☐</td><td>").trim_suffix("</td></tr>").replace("</td><td>", "|")
  })
}
