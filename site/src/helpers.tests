// Ways to read the page back, and a second way to work out what it should show.
import graph
import json
import math { pi }
import test_tabs { BrowserTab, css, open_blank_tab, wait }
import ./rules/geometry { Point }
import ./rules/plan { Plan }
import ./rules/survey { Verdict }
import ./town/builder

// Opens the page as if this plan had been saved on an earlier visit.
pub fn open_with(plan: Plan, browser: Str = "tab") -> BrowserTab {
  tab = open_blank_tab(browser)
  tab.store(:local, "plan", json.encode(plan))
  tab.visit("/")
  tab
}

// The points that a path moves or draws straight to, leaving out each mark's own shape.
pub fn drawn_points(tab: BrowserTab, selector: Str) -> List<Point> {
  points_in(path_of(tab, selector))
}

fn path_of(tab: BrowserTab, selector: Str) -> Text {
  tab.attribute(css(selector), "d") else panic("{selector} has no path")
}

fn points_in(commands: Str) -> List<Point> {
  pieces = commands.replace("L", "M")
  pieces.split('M').list().filter_map(piece => {
    (x, rest) = piece.cut(' ')
    y = try rest
    digits = y[..y.skip(0, ascii_set("-0123456789"))]
    Point { x: try x.to_int(), y: try digits.to_int() }
  })
}

// The rings of a path that has several, each of which ends with a Z.
pub fn drawn_rings(tab: BrowserTab, selector: Str) -> List<List<Point>> {
  path_of(tab, selector).split('Z').list().filter(it => not it.is_empty()).map(it => points_in(it))
}

// The curves of the cut-outs, oldest first.
pub fn drawn_cut_outs(tab: BrowserTab) -> List<List<Point>> {
  List.filled_by(
    tab.count(css(".cut-out")),
    index => drawn_points(tab, ":nth-child({index + 1} of .cut-out)"),
  )
}

// Each home's riding time, by the graph library's search and with the speeds written out again.
pub fn expected_seconds(plan: Plan) -> List<Int?> {
  town = builder.build(plan.seed)
  var edges = List<(Int, Int)>(), costs = List<u32>()
  for street in town.streets.filter(street => not plan.closed_bridges.has(street.name)) {
    speed = match street.kind {
      :lane => 12.0
      :avenue => 18.0
      :bridge => 15.0
    }

    for step in 1..street.spots.size {
      (from, to) = (street.spots[step - 1], street.spots[step])
      cost = u32(
        (town.spots[from].meters_to(town.spots[to]) * 3.6 / speed).round().to_int_clamped(1, 999)
      )
      edges.push((from, to))
      costs.push(cost)
      if street.is_one_way { continue }
      edges.push((to, from))
      costs.push(cost)
    }
  }

  network = graph.Network.from_edges(town.spots.size, edges) else panic("a street leads nowhere")
  starts = plan.kitchens.map(kitchen => town.spots.find(kitchen) else panic("it's at no junction"))
  paths = network.shortest_paths(starts, costs)
  town.homes.map(home => paths.cost(home.spot))
}

// Adds up the angles that the ring's edges fill, as seen from the point.
pub fn is_encircled(ring: [Point], point: Point) -> Bool {
  var angle = 0.0
  for index, from in ring {
    to = ring[(index + 1) % ring.size]
    (ax, ay, bx, by) = (from.x - point.x, from.y - point.y, to.x - point.x, to.y - point.y)
    (cross, dot) = (ax * by - ay * bx, ax * bx + ay * by)
    if cross == 0 and dot <= 0 { return true }
    angle += F64(cross).atan2(F64(dot))
  }

  angle.abs() > pi
}

// A point is on an edge if the ends lie in opposite directions from it, or it's at one of them.
pub fn lies_on(ring: [Point], point: Point) -> Bool {
  for index, from in ring {
    to = ring[(index + 1) % ring.size]
    (ax, ay, bx, by) = (from.x - point.x, from.y - point.y, to.x - point.x, to.y - point.y)
    if ax * by == ay * bx and ax * bx + ay * by <= 0 { return true }
  }

  false
}

pub fn is_within(outer: [Point], holes: [List<Point>], point: Point) -> Bool {
  is_encircled(outer, point)
    and holes.all(hole => lies_on(hole, point) or not is_encircled(hole, point))
}

// The ticket that brought in cut-outs made them at these homes of Everbridge.
pub const the_five: List<Text> = [
  "42 Mason Lane", "74 Chestnut Street", "59 Juniper Street", "43 Glover Lane", "35 Potter Lane",
]

pub fn place_of(address: Str) -> Point {
  builder.build(1).homes.first_where(home => home.address == address)?.place
    else panic("Everbridge has no {address}")
}

// The starting plan, with a cut-out at each of these homes.
pub fn plan_cut_at(addresses: [Text]) -> Plan {
  var zone = Plan(1).zone()
  for address in addresses {
    zone = zone.with_cut_out_round(place_of(address)) else panic("{address} has no room")
  }

  Plan(1).with_zone(zone)
}

// The starting plan, with a cut-out whose northern handle is exactly on this home.
pub fn plan_cut_through(address: Str) -> Plan {
  zone = Plan(1).zone().with_cut_out_round(place_of(address).moved(90.0, pi / 2.0))
  Plan(1).with_zone(zone else panic("{address} has no room"))
}

// Pins a home's ride by way of the list of every home, and goes back to the Zone tab.
pub fn choose_home(tab: BrowserTab, address: Str) {
  tab.press_in("Homes", "enter")
  tab.press_in("List every home", "space")
  tab.type("Search for an address", address)
  wait(1s)
  tab.press_in(address, "enter")
  tab.press_in("Zone", "enter")
}

pub fn cut_out_at(tab: BrowserTab, address: Str) {
  choose_home(tab, address)
  tab.press_in("Cut out here", "enter")
}

// Slow, missed, served and left out.
pub fn scores(tab: BrowserTab) -> List<Int> {
  [Verdict.late, Verdict.missed, Verdict.served, Verdict.left_out].map(
    verdict => score(tab, verdict)
  )
}

// The verdicts for the curves that are on the screen, and the rest of this plan.
pub fn expected_verdicts(tab: BrowserTab, plan: Plan) -> List<Verdict> {
  (outline, cut_outs) = (drawn_points(tab, ".outline"), drawn_cut_outs(tab))
  times = expected_seconds(plan)
  var verdicts = List<Verdict>()
  for index, home in builder.build(plan.seed).homes {
    is_quick = (times[index] else 1_000_000) <= 60 * plan.promise
    verdicts.push(match (is_within(outline, cut_outs, home.place), is_quick) {
      (true, true) => :served
      (true, false) => :late
      (false, true) => :missed
      (false, false) => :left_out
    })
  }

  verdicts
}

pub fn expect_homes_judged(tab: BrowserTab, plan: Plan) {
  homes = builder.build(plan.seed).homes
  verdicts = expected_verdicts(tab, plan)
  for verdict in Verdict.all {
    var places = List<Point>()
    for index, home in homes {
      if verdicts[index] == verdict { places.push(home.place) }
    }

    expect drawn_points(tab, ".homes .{verdict.name}") == places
    expect tab.texts(css(".score.{verdict.name} dt")) == [verdict.label]
    expect tab.texts(css(".score.{verdict.name} dd")) == [places.size.with_commas()]
  }
}

// Moves the pointer to a point of the map, however that's zoomed.
pub fn point_to(tab: BrowserTab, point: Point) {
  sheet = tab.bounding_box(css(".sheet"))
  frame = tab.bounding_box(css(".map"))
  x = sheet.x - frame.x + F64(point.x) / 36_000.0 * sheet.width
  y = sheet.y - frame.y + F64(point.y) / 27_000.0 * sheet.height
  tab.point_at(css(".map"), x, y)
}

// Takes hold of a piece and moves it, without letting go.
pub fn pull(tab: BrowserTab, piece: Str, to: Point) {
  tab.hover(piece)
  tab.pointer_down()
  point_to(tab, to)
}

// Where the drawn curve has this handle. They're numbered from 1, as they are on the page.
pub fn handle_place(tab: BrowserTab, number: Int) -> Point {
  drawn_points(tab, ".outline")[16 * (number - 1)]
}

// The junctions that the kitchens are drawn at.
pub fn drawn_kitchens(tab: BrowserTab, seed: Int) -> List<Point> {
  town = builder.build(seed)
  sheet = tab.bounding_box(css(".sheet"))
  tab.bounding_boxes(css(".kitchen")).map(box => {
    x = (box.x + box.width / 2.0 - sheet.x) / sheet.width * 36_000.0
    y = (box.y + box.height / 2.0 - sheet.y) / sheet.height * 27_000.0
    junction = town.snap(Point.near(x, y))
    expect junction.meters_to(Point.near(x, y)) < 10.0
    junction
  })
}

// A figure from the scoreboard.
pub fn score(tab: BrowserTab, verdict: Verdict) -> Int {
  shown = tab.texts(css(".score.{verdict.name} dd"))[0]
  shown.replace(",", "").to_int() else panic("a score is a number")
}

// The cells of each row in the table of homes. It draws only the rows that are near the view, so
// this scrolls it from top to bottom.
pub fn listed_homes(tab: BrowserTab) -> List<List<Text>> {
  table = css(".home-table")
  if tab.count(table) == 0 { return [] }
  var rows = List<List<Text>>()
  tab.scroll_by(table, 0.0, -100_000.0)
  loop {
    wait(100ms)
    drawn = tab.texts(css(".home-table td")).chunks(3).map(cells => cells.list())
    unseen = drawn.filter(row => not rows.has(row))
    if unseen.is_empty() { break }
    rows.extend(unseen)
    tab.scroll_by(table, 0.0, 600.0)
  }

  // The table counts its header too.
  expect tab.attribute(css(".home-table table"), "aria-rowcount") == "{rows.size + 1}"
  rows
}

// A ride as the table of homes gives it.
pub fn ride_text(seconds: Int?) -> Text {
  ride = seconds else return "No route"
  "{ride / 60}:{(ride % 60).zero_pad(2)}"
}

// Moves the pointer to where a slider's thumb stands for this value, or a little to the right.
pub fn point_along(tab: BrowserTab, slider: Str, value: Int, right: F64 = 0.0) {
  low = tab.attribute(slider, "min")?.to_float() else panic("a slider has a least value")
  high = tab.attribute(slider, "max")?.to_float() else panic("a slider has a greatest value")
  (box, thumb) = (tab.bounding_box(slider), 16.0)
  x = thumb / 2.0 + (box.width - thumb) * (F64(value) - low) / (high - low)
  tab.point_at(slider, x + right, box.height / 2.0)
}

// Takes hold of a slider's thumb and moves it, without letting go.
pub fn slide(tab: BrowserTab, slider: Str, to: Int) {
  point_along(tab, slider, tab.value(slider).to_int() else panic("a slider has a number"))
  tab.pointer_down()
  point_along(tab, slider, to)
}

pub fn saved_plan(tab: BrowserTab) -> Plan { json.decode<Plan>(tab.stored(:local, "plan") else "") }
