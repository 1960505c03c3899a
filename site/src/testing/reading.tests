// Ways to read back what the page shows and stores.
import json
import test_tabs { BoundingBox, BrowserTab, css, wait }
import ../rules/geometry { Point }
import ../rules/plan { Plan }
import ../rules/survey { Verdict }
import ../town/builder

// The points that a path moves or draws straight to, leaving out each mark's own shape.
pub fn drawn_points(tab: BrowserTab, selector: Str) -> List<Point> {
  points_in(path_of(tab, selector))
}

fn path_of(tab: BrowserTab, selector: Str) -> Text {
  tab.attribute(css(selector), "d") else panic("{selector} has no path")
}

fn points_in(commands: Str) -> List<Point> {
  pieces = commands.replace("L", "M")
  pieces.split('M').list().filter_map(piece => {
    (x, rest) = piece.cut(' ')
    y = try rest
    digits = y[..y.skip(0, ascii_set("-0123456789"))]
    Point { x: try x.to_int(), y: try digits.to_int() }
  })
}

// The rings of a path that has several, each of which ends with a Z.
pub fn drawn_rings(tab: BrowserTab, selector: Str) -> List<List<Point>> {
  path_of(tab, selector).split('Z').list().filter(it => not it.is_empty()).map(it => points_in(it))
}

// The curves of the cut-outs, oldest first.
pub fn drawn_cut_outs(tab: BrowserTab) -> List<List<Point>> {
  List.filled_by(
    tab.count(css(".cut-out")),
    index => drawn_points(tab, ":nth-child({index + 1} of .cut-out)"),
  )
}

// Where the drawn curve has this handle. They're numbered from 1, as they are on the page.
pub fn handle_place(tab: BrowserTab, number: Int) -> Point {
  drawn_points(tab, ".outline")[16 * (number - 1)]
}

// The junctions that the kitchens are drawn at.
pub fn drawn_kitchens(tab: BrowserTab, seed: Int) -> List<Point> {
  town = builder.build(seed)
  sheet = tab.bounding_box(css(".sheet"))
  tab.bounding_boxes(css(".kitchen")).map(box => {
    x = (box.x + box.width / 2.0 - sheet.x) / sheet.width * 36_000.0
    y = (box.y + box.height / 2.0 - sheet.y) / sheet.height * 27_000.0
    junction = town.snap(Point.near(x, y))
    expect junction.meters_to(Point.near(x, y)) < 10.0
    junction
  })
}

// A figure from the scoreboard.
pub fn score(tab: BrowserTab, verdict: Verdict) -> Int {
  shown = tab.texts(css(".score.{verdict.name} dd"))[0]
  shown.replace(",", "").to_int() else panic("a score is a number")
}

// Slow, missed, served and left out.
pub fn scores(tab: BrowserTab) -> List<Int> {
  [Verdict.late, Verdict.missed, Verdict.served, Verdict.left_out].map(
    verdict => score(tab, verdict)
  )
}

// The cells of each row in the table of homes. It draws only the rows that are near the view, so
// this scrolls it from top to bottom.
pub fn listed_homes(tab: BrowserTab) -> List<List<Text>> {
  table = css(".home-table")
  if tab.count(table) == 0 { return [] }
  var rows = List<List<Text>>()
  tab.scroll_by(table, 0.0, -100_000.0)
  loop {
    wait(100ms)
    drawn = tab.texts(css(".home-table td")).chunks(3).map(cells => cells.list())
    unseen = drawn.filter(row => not rows.has(row))
    if unseen.is_empty() { break }
    rows.extend(unseen)
    tab.scroll_by(table, 0.0, 600.0)
  }

  // The table counts its header too.
  expect tab.attribute(css(".home-table table"), "aria-rowcount") == "{rows.size + 1}"
  rows
}

pub fn saved_plan(tab: BrowserTab) -> Plan { json.decode<Plan>(tab.stored(:local, "plan") else "") }

// The number of decimal places that the Export tab shows as chosen.
pub fn chosen_places(tab: BrowserTab) -> List<Text> {
  tab.texts(css(".segmented [aria-pressed=true]"))
}

pub fn encloses(outer: BoundingBox, inner: BoundingBox) -> Bool {
  outer.x <= inner.x
    and outer.y <= inner.y
    and inner.x + inner.width <= outer.x + outer.width
    and inner.y + inner.height <= outer.y + outer.height
}
