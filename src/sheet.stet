// The field map: a page to print, with the numbered map and a list to tick off.
import markup
import ./clear_ground { ClearGround, open_edges }
import ./gaps { Gaps }
import ./ground { Spot, metres, square_metres, squares_per_metre }
import ./lane { Lane }
import ./plan { Plan }
import ./sheet_map

const style: Html = embed "sheet_style.html"

const legend: Html = """
  <p class='legend'>North is up. Distances are metres east (E) and south (S) of the north-west corner.
  ① cut in this order, and fell along the arrow. Cuts that stand close together each have their number and
  arrow in a small box. ● old enough, but stays. ○ too young.
  ✕ marked, but has nowhere to fall. Grey is the hauling path, and yellow is a new gap.
  □ A square in a heavy black frame is an obstacle, also where a stem stands in it.</p>
  """

pub fn field_map(name: Str, harvest: Plan, opened: Gaps) -> Html {
  figures = sheet_map.drawings(harvest, opened).map(drawing => figure(drawing))
  """
    {opening(name, harvest.plot.year)}
    {summary(harvest, opened)}{edges(harvest.plot.clear_ground)}
    {figures}
    {cutting_list(harvest)}
    {blocked_list(harvest)}
    </html>

    """
}

// A field map is known by this, so after any change to it or to the style, those that were printed
// earlier have to be moved by hand.
fn opening(name: Str, year: Int) -> Html {
  title = "{name}: harvest of {year}"
  """
    <!doctype html>
    <html lang='en'><meta charset='utf-8'><title>{title}</title>{style}
    <h1>{title}</h1>
    """
}

// Whether a file holds a field map with this name and year in its heading.
pub fn is_field_map(contents: [u8], name: Str, year: Int) -> Bool {
  contents.starts_with(opening(name, year).text())
}

fn figure(drawing: Html) -> Html { "<figure>{drawing}{legend}</figure>" }

fn summary(harvest: Plan, opened: Gaps) -> Html {
  map = harvest.plot
  """
    <p>{map.stems.size} standing + {map.harvested.size} harvested so far = {map.mapped} mapped.
    Cut {harvest.cuts.size.with_noun("stem", "stems")} of age {map.cutting_age} and up, leaving {map.stems.size - harvest.cuts.size}.
    This opens {opened.sizes.size.with_noun("gap", "gaps")}, {square_metres(opened.squares.size)} in all.</p>
    """
}

fn edges(clear: ClearGround) -> Html {
  if clear == open_edges { return "<p>The plot has open edges.</p>" }
  figures = clear.describe() else return ""
  "<p>{figures}. These are measured from each edge, and 99 means no limit.</p>"
}

fn cutting_list(harvest: Plan) -> Html {
  if harvest.cuts.is_empty() { return "" }
  rows = harvest.cuts.map(cut => cutting_row(harvest, cut))
  """
    <h2>Cutting order</h2>
    <p>Haul each stem away before you cut the next. If you skip one, skip those that list it under
    Only after. Lengths are estimated from thickness, so look along each lane first.
    If you leave one uncut, unmark by place, not by number, since unmarking can renumber the rest.</p>
    <table>
    <thead><tr><th></th><th>No.</th><th>Place</th><th>Year</th><th>Thickness</th><th>Falls</th><th>Lane</th><th>To path</th><th>Only after</th></tr></thead>
    {rows}
    </table>
    """
}

fn cutting_row(harvest: Plan, cut: Lane) -> Html {
  stem = harvest.plot.stems[cut.stump]
  squares = cut.squares()
  earlier = squares.filter_map(spot => harvest.positions.get(spot).map(at => at + 1)).sorted()
  edge = if squares.all(spot => harvest.plot.contains(spot)) { "" } else { ", past the edge" }
  cells: [Text; 9] = [
    "☐",
    "{harvest.positions[cut.stump] + 1}",
    cut.stump.describe(),
    "{stem.year}",
    "{stem.thickness} mm",
    "{cut.direction.label}",
    "{metres(cut.length)} m{edge}",
    haul_distance(harvest, cut.stump),
    earlier.map(number => "{number}").join(", "),
  ]

  "<tr>{cells.map(text => cell(text))}</tr>\n"
}

fn cell(text: Str) -> Html { "<td>{text}</td>" }

fn haul_distance(harvest: Plan, stump: Spot) -> Text {
  nearest = harvest.plot.nearest_path(stump) else return ""
  "{(F64(stump.squared_distance(nearest)).sqrt() / F64(squares_per_metre)).to_fixed(1)} m"
}

fn blocked_list(harvest: Plan) -> Html {
  places = harvest.blocked().map(spot => spot.describe())
  if places.is_empty() { return "" }
  "<h2>Leave standing</h2><p>These are marked, but have nowhere to fall: {places.join("; ")}.</p>"
}
