import json
import test_tabs { BrowserTab, css, open_tab, wait }
import ../rules/curve { Curve }
import ../rules/geometry { Point }
import ../rules/plan { Plan }
import ../testing/model { expected_seconds, is_encircled, is_within, lies_on, ride_text }
import ../testing/plans {
  five_cut_out_homes, place_of, plan_cut_at, plan_cut_through, starting_scores,
}
import ../testing/reading {
  chosen_places, drawn_cut_outs, drawn_points, drawn_rings, listed_homes, saved_plan, scores,
}
import ../testing/steps {
  choose_home, cut_out_at, download, first_visit, fit_to_the_end, open_with, show_export,
}
import ../town/builder

with test_tabs

fn open_export(plan: Plan) -> BrowserTab {
  tab = open_with(plan)
  show_export(tab)
  tab
}

// What someone who's sent the file would find in it.
data Received {
  name: Text,
  town: Text,
  minutes: Int,
  ring: List<Point>,
  holes: List<List<Point>>,
  added: List<(Text, Point)>,
  dropped: List<(Text, Point)>,
  says_same: Bool,
}

fn place_in(position: json.Node) -> Point {
  Point.near(position.item(0).float() * 1e6, 27_000.0 - position.item(1).float() * 1e6)
}

fn homes_in(list: json.Node) -> List<(Text, Point)> {
  list.items().map(it => (it.at("address").text(), place_in(it.at("position"))))
}

fn receive(tab: BrowserTab) -> Received {
  file = download(tab)
  feature = json.parse(file.body)
  properties = feature.at("properties")
  rings = feature
    .at("geometry")
    .at("coordinates")
    .items()
    .map(ring => ring.items().map(it => place_in(it)))
  Received {
    name: file.name,
    town: properties.at("town").text(),
    minutes: properties.at("longest_ride_minutes").int(),
    ring: rings[0],
    holes: rings[1..],
    added: homes_in(properties.at("homes_added")),
    dropped: homes_in(properties.at("homes_dropped")),
    says_same: properties.at("same_homes_as_curve").bool(),
  }
}

fn Received.changed_count(self) -> Int { @added.size + @dropped.size }

// Checks the file, the list, the words and the drawing against the curves that are on the screen,
// and the rest of this plan.
fn check_export(tab: BrowserTab, plan: Plan) -> Received {
  (received, town) = (receive(tab), builder.build(plan.seed))
  expect received.name == "{town.name.lower_ascii()}-delivery-zone.geojson"
  expect received.town == town.name and received.minutes == plan.promise

  (curve, cut_outs) = (drawn_points(tab, ".outline"), drawn_cut_outs(tab))
  closed = [received.ring] + received.holes
  rings = closed.map(ring => ring[..ring.size - 1].list())
  (corners, holes, corner_count) = (rings[0], rings[1..], rings.sum(ring => ring.size))
  expect closed.all(ring => ring.first() == ring.last()) and corner_count <= plan.corner_limit
  expect rings.all(ring => geometry.is_simple(ring)) and geometry.twice_area(corners) < 0
  expect drawn_rings(tab, ".polygon") == rings and holes.size <= cut_outs.size
  expect not town.homes.any(home => rings.any(ring => lies_on(ring, home.place)))
  for index, hole in holes {
    others = holes[..index] + holes[index + 1..]
    expect geometry.twice_area(hole) > 0 and not geometry.rings_meet(corners, hole)
    expect not others.any(other => geometry.rings_meet(other, hole))
    expect hole.all(corner => is_within(corners, others, corner))
  }

  var added = List<(Text, Point)>(), dropped = List<(Text, Point)>(), rows = List<List<Text>>()
  var slow = 0, cut_off = 0, missed = 0
  times = expected_seconds(plan)
  for index, home in town.homes {
    in_polygon = is_within(corners, holes, home.place)
    is_quick = (times[index] else 1_000_000) <= 60 * plan.promise
    if in_polygon and not is_quick { slow += 1 }
    if in_polygon and times[index] is none { cut_off += 1 }
    if is_quick and not in_polygon { missed += 1 }
    if in_polygon == is_within(curve, cut_outs, home.place) { continue }
    edit listed = if in_polygon { added } else { dropped }
    listed.push((home.address, home.place))
    rows.push([home.address, if in_polygon { "Added" } else { "Dropped" }, ride_text(times[index])])
  }

  expect received.added == added and received.dropped == dropped
  expect received.says_same == rows.is_empty()
  expect drawn_points(tab, ".changed.added") == added.map(it => it.1)
  expect drawn_points(tab, ".changed.dropped") == dropped.map(it => it.1)
  expect listed_homes(tab) == rows.sorted_by(row => row[1])
  outcome = match rows.size {
    0 if cut_outs.is_empty() => "the polygon includes exactly the same homes as the curve"
    0 => "the polygon includes exactly the same homes as the zone"
    1 => "1 home changes sides: {added.size} added and {dropped.size} dropped"
    else => "{rows.size} homes change sides: {added.size} added and {dropped.size} dropped"
  }

  expect tab.texts(css(".outcome")) == ["With {corner_count} corners, {outcome}."]
  expect numbers_in(tab, ".figures") == [slow, cut_off, missed]
  unholed = cut_outs.size - holes.size
  expect numbers_in(tab, ".unholed") == [unholed].filter(count => count > 0)
  received
}

fn numbers_in(tab: BrowserTab, selector: Str) -> List<Int> {
  tab.texts(css(selector))
    .join(" ")
    .replace(",", "")
    .words()
    .list()
    .filter_map(word => word.to_int())
}

fn changed_count(tab: BrowserTab, corner_limit: Int) -> Int {
  check_export(tab, Plan { ..Plan(1), corner_limit }).changed_count()
}

test "the file, the list and the map all name just the homes that change sides" {
  set_time_limit(120s)
  tab = open_export(Plan(1))
  var most_changed = 0
  for limit in [3, 7, 12] {
    tab.type("Corner limit", "{limit}")
    changed = changed_count(tab, limit)
    height = tab.attribute(css(".chart rect.chosen"), "height")?.to_float() else 0.0
    if limit == 3 { most_changed = changed }
    expect changed > 0
      and (height - 2.0 - 40.0 * (F64(changed) / F64(most_changed)).sqrt()).abs() < 0.01
  }
}

test "the exact polygon that's offered changes no home, and one corner fewer does" {
  tab = open_export(Plan(1))
  tab.type("Corner limit", "5")
  tab.click(css("button", showing: "Exact with"))
  limit = tab.value("Corner limit").to_int() else panic("the limit is a number")
  expect changed_count(tab, limit) == 0 and tab.is_focused("Download GeoJSON")
  expect tab.count(css(".chart rect.exact")) == 81 - limit
  expect tab.attribute(css(".chart rect.chosen"), "x") == "{4 * (limit - 3)}"
  tab.type("Corner limit", "{limit - 1}")
  expect changed_count(tab, limit - 1) > 0
}

test "nothing can be downloaded for an older curve" {
  tab = open_tab("/")
  tab.press_in("Handle 5", "shift+left")
  show_export(tab)
  expect tab.is_visible("Download GeoJSON")
  tab.click("Undo")
  expect not tab.is_visible("Download GeoJSON") and tab.count(css(".polygon")) == 0
  wait(1s)
  _ = check_export(tab, Plan(1))
}

// A thick C that reaches the edges of a town with more homes than the first. Its slot is given in
// thousands of units. No triangle comes close to it.
fn horseshoe_plan(slot: [(Int, Int)], corner_limit: Int) -> Plan {
  places = [(0, 0), (18, 0), (36, 0)] + slot + [(36, 27), (18, 27), (0, 27), (0, 13)]
  boundary = Curve.through(places.map(((x, y)) => Point { x: x * 1000, y: y * 1000 }))
    else panic("it doesn't cross itself")
  Plan { ..Plan(47), boundary, promise: 9, corner_limit }
}

const narrow_slot = [(36, 9), (24, 10), (8, 10), (8, 17), (24, 17), (36, 18)]
const wide_slot = [(36, 8), (24, 8), (12, 9), (12, 18), (24, 19), (36, 19)]

test "hundreds of added homes are all listed" {
  set_time_limit(120s)
  plan = horseshoe_plan(narrow_slot, 3)
  expect check_export(open_export(plan), plan).added.size > 300
}

test "hundreds of dropped homes are all listed" {
  set_time_limit(120s)
  plan = horseshoe_plan(wide_slot, 3)
  expect check_export(open_export(plan), plan).dropped.size > 300
}

test "the very last home of a larger town is listed when it changes sides" {
  set_time_limit(120s)
  (plan, homes) = (horseshoe_plan(narrow_slot, 5), builder.build(47).homes)
  received = check_export(open_export(plan), plan)
  expect homes.size > builder.build(1).homes.size
  expect (received.added + received.dropped).any(it => it.0 == homes[homes.size - 1].address)
}

test "the export follows the promise, the bridges and the town" {
  set_time_limit(120s)
  tab = open_export(Plan(1))
  tab.click("Zone")
  tab.type("Longest ride, in minutes", "11")
  tab.click("Export")
  tab.click("Close Cedar Bridge")
  _ = check_export(tab, Plan { ..Plan(1), promise: 11, closed_bridges: ["Cedar Bridge"] })

  // The new town starts with the very same curve, so only its homes make the polygon out of date.
  tab.click("New town")
  expect not tab.is_visible("Download GeoJSON")
  wait(1s)
  seed = saved_plan(tab).seed
  _ = check_export(tab, Plan { ..Plan(seed), promise: 11 })
}

test "the export follows a curve that's changed in a second tab" {
  first = open_export(Plan(1))
  before = receive(first).ring
  open_tab("/").press_in("Handle 9", "shift+up")
  wait(1s)
  expect check_export(first, Plan(1)).ring != before
}

test "a fitted boundary is exported, at the usual limit and at the largest" {
  set_time_limit(300s)
  plan = Plan { ..Plan(2), promise: 4 }
  tab = open_with(plan)
  fit_to_the_end(tab)
  expect tab.count(css(".handle")) > 16
  show_export(tab)
  expect check_export(tab, plan).changed_count() > 0
  tab.type("Corner limit", "80")
  expect check_export(tab, Plan { ..plan, corner_limit: 80 }).changed_count() == 0
}

// The usual ray test, in floating-point degrees, as an ordering system would run it on the file.
fn is_taken_in(ring: [(F64, F64)], place: Point) -> Bool {
  (x, y) = (F64(place.x) / 1e6, F64(27_000 - place.y) / 1e6)
  var is_inside = false
  for step in 1..ring.size {
    ((ax, ay), (bx, by)) = (ring[step - 1], ring[step])
    if (ay > y) != (by > y) and x < (bx - ax) * (y - ay) / (by - ay) + ax {
      is_inside = not is_inside
    }
  }

  is_inside
}

test "an exact polygon has the curve's homes for a program that reads it as floats" {
  plan = Plan { ..Plan(308), corner_limit: 22 }
  tab = open_export(plan)
  expect receive(tab).says_same
  positions = json.parse(tab.downloads()[0].body).at("geometry").at("coordinates").item(0).items()
  ring = positions.map(it => (it.item(0).float(), it.item(1).float()))
  changed = builder.build(308).homes.filter(
    home => is_taken_in(ring, home.place) != is_encircled(plan.boundary.outline, home.place)
  )
  expect changed == []
}

test "the text that can be copied is that of the file" {
  tab = open_export(Plan(1))
  file = download(tab).text()
  tab.click("See or copy the file")
  tab.click("Copy code")
  expect tab.copied() == file
}

test "five cut-outs are exported at any limit, with the holes that it has corners for" {
  set_time_limit(120s)
  plan = Plan { ..plan_cut_at(five_cut_out_homes), corner_limit: each(3, 5, 6, 16, 30, 80) }
  tab = open_export(plan)
  received = check_export(tab, plan)
  if plan.corner_limit <= 5 {
    expect received.holes == [] and tab.is_visible("5 cut-outs have no hole at this limit.")
  }

  if plan.corner_limit == 80 {
    expect received.holes.size == 5 and received.says_same
    expect tab.texts(css(".figures"))
      == ["The polygon includes 106 slow homes, 2 with no route, and misses 186 quick ones."]
  }
}

test "a limit that leaves a cut-out no hole says so, and gives the polygon's own figures" {
  tab = first_visit()
  cut_out_at(tab, "42 Mason Lane")
  show_export(tab)
  tab.type("Corner limit", "5")
  expect tab.texts(css(".outcome, .figures, .unholed")) == [
    "With 5 corners, 87 homes change sides: 59 added and 28 dropped.",
    "The polygon includes 141 slow homes, 12 with no route, and misses 170 quick ones.",
    "1 cut-out has no hole at this limit.",
  ]
}

test "the chart and the exact polygon that's offered count the holes' corners and homes" {
  set_time_limit(120s)
  tab = open_export(plan_cut_at(five_cut_out_homes))
  tab.click(css("button", showing: "Exact with"))
  limit = tab.value("Corner limit").to_int() else panic("the limit is a number")
  expect changed_count(tab, limit) == 0 and tab.count(css(".chart rect.exact")) == 81 - limit
  tab.type("Corner limit", "{limit - 1}")
  expect changed_count(tab, limit - 1) > 0
}

test "a home that's right on a cut-out's curve is on no ring of the file" {
  plan = Plan { ..plan_cut_through("42 Mason Lane"), corner_limit: 80 }
  (received, home) = (check_export(open_export(plan), plan), place_of("42 Mason Lane"))
  expect received.holes.size == 1 and not lies_on(received.holes[0], home)
  expect is_within(received.ring, received.holes, home) != received.dropped.any(it => it.1 == home)
}

test "nothing can be downloaded for the zone as it was before a cut-out" {
  set_time_limit(120s)
  tab = open_tab("/")
  choose_home(tab, "42 Mason Lane")
  tab.click("Export")
  tab.type("Corner limit", "80")
  tab.press("tab")
  wait(1s)
  expect receive(tab).holes == []
  tab.click("Cut out here")
  expect not tab.is_visible("Download GeoJSON")
  wait(1s)
  expect check_export(tab, Plan { ..Plan(1), corner_limit: 80 }).holes.size == 1
}

// What a path draws at its first point.
fn first_shape(tab: BrowserTab, selector: Str) -> Text {
  mark = (tab.attribute(css(selector), "d") else "").split('M').list()[1]
  mark[mark.skip(0, ascii_set("0123456789 "))..]
}

test "added and dropped homes have different shapes on the map" {
  tab = open_export(Plan { ..Plan(1), corner_limit: 4 })
  expect first_shape(tab, ".changed.added") != first_shape(tab, ".changed.dropped")
}

fn unspaced(text: Str) -> Text { text.words().list().join("") }

// Each ring's corners just as they're written, without the repeat that closes it.
fn written_rings(tab: BrowserTab) -> List<List<Text>> {
  (_, rest) = unspaced(download(tab).text()).cut_text(`"coordinates":[[[`)
  rings = rest?.strip_suffix("]]]}}") else panic("the file ends with its rings")
  rings.split_text("]],[[").list().map(ring => {
    corners = ring.split_text("],[").list()
    corners[..corners.size - 1].map(corner => "{corner}")
  })
}

fn set_limit(tab: BrowserTab, limit: Int) {
  tab.type("Corner limit", "{limit}")
  tab.press("tab")
}

test "choosing five places rounds the corners and nothing else, as one step to undo" {
  set_time_limit(120s)
  tab = open_export(Plan(1))
  set_limit(tab, 3)
  first_file = download(tab).text()
  expect chosen_places(tab) == ["6"]
  expect written_rings(tab) == [["0.002960,0.003885", "0.030392,0.006132", "0.018268,0.035455"]]

  tab.click("5")
  expect written_rings(tab) == [["0.00296,0.00389", "0.03039,0.00613", "0.01827,0.03546"]]
  file = download(tab).text()
  expect unspaced(file).contains(`"44AspenStreet","position":[0.013406,0.025306]`)
  expect scores(tab) == starting_scores
  _ = check_export(tab, Plan { ..Plan(1), corner_limit: 3 })
  tab.click("See or copy the file")
  tab.click("Copy code")
  expect tab.copied() == file

  tab.click("5")
  tab.click("Undo")
  expect chosen_places(tab) == ["6"] and download(tab).text() == first_file
}

test "the places can be chosen by key, and a line says how long a step is" {
  tab = open_export(Plan(1))
  tab.focus("Corner limit")
  for (places, key, length) in [
    ("4", "enter", "11 m"), ("5", "space", "1 m"), ("6", "enter", "11 cm"),
  ] {
    tab.press("tab")
    tab.press(key)
    expect chosen_places(tab) == [places] and tab.is_focused(places)
    expect tab.texts(css(".step")) == ["A step in the last place is about {length}."]
  }
}

test "the places and their file are the same after a reload, and in other tabs" {
  set_time_limit(120s)
  (tab, open_already) = (open_export(Plan(1)), open_tab("/"))
  set_limit(tab, 4)
  tab.click("5")
  expect written_rings(tab)
    == [["0.00804,0.02209", "0.01179,0.00046", "0.02967,0.00642", "0.02348,0.02593"]]
  file = download(tab).text()
  tab.reload()
  for it in [tab, open_already, open_tab("/")] {
    show_export(it)
    expect chosen_places(it) == ["5"] and download(it).text() == file
  }
}

test "a hole's corners are rounded too" {
  set_time_limit(120s)
  plan = Plan { ..plan_cut_at(["42 Mason Lane"]), corner_limit: 12 }
  tab = open_export(plan)
  tab.click("5")
  [outer, hole] = written_rings(tab) else panic("there's one hole")
  expect outer.size == 9 and outer[0] == "0.01586,0.02453"
  expect hole == ["0.02519,0.01693", "0.02543,0.01493", "0.02398,0.01564"]
  _ = check_export(tab, plan)
}

test "corners that are west or south of zero are rounded, and keep their last zeros" {
  set_time_limit(120s)
  handles = [(0, 0), (36_000, 0), (36_000, 27_000), (0, 27_000)].map(((x, y)) => Point { x, y })
  tab = open_export(Plan { ..Plan(1), boundary: Curve.through(handles) else panic("it's whole") })

  set_limit(tab, 3)
  tab.click("4")
  expect written_rings(tab) == [["-0.0110,0.0112", "0.0390,-0.0118", "0.0297,0.0386"]]
  set_limit(tab, 4)
  tab.click("5")
  expect written_rings(tab)
    == [["-0.00220,0.02313", "0.00491,-0.00255", "0.03820,0.00387", "0.03109,0.02955"]]
}

test "a polygon that's exact at six places lists the homes that four move, and isn't called exact" {
  set_time_limit(120s)
  tab = open_export(Plan { ..Plan(1), corner_limit: 80 })
  expect receive(tab).says_same and tab.count(css("button", showing: "Exact with")) == 1
  tab.click("4")
  expect changed_count(tab, 80) == 2
  expect tab.count(css(".chart rect.exact")) == 0
  expect tab.count(css("button", showing: "Exact with")) == 0
}

test "the exact polygon that's offered is still exact once it's rounded" {
  set_time_limit(120s)
  plan = Plan { ..Plan(11), decimal_places: 4 }
  tab = open_export(plan)
  tab.click("Exact with 25 corners")
  expect check_export(tab, Plan { ..plan, corner_limit: 25 }).says_same
  set_limit(tab, 24)
  expect not check_export(tab, Plan { ..plan, corner_limit: 24 }).says_same
}

fn by_hand(corner: Point) -> Point {
  Point.near(
    10.0 * (F64(corner.x) / 10.0).round(),
    27_000.0 - 10.0 * (F64(27_000 - corner.y) / 10.0).round(),
  )
}

test "where rounding by hand would put an edge on a home, one corner steps aside" {
  set_time_limit(120s)
  homes = builder.build(2).homes
  var zone = Plan(2).zone()
  for index in 0..40 {
    zone = zone.with_cut_out_round(homes[(137 * index + 300) % homes.size].place) catch _ {
      continue
    }
  }

  plan = Plan { ..Plan(2).with_zone(zone), corner_limit: 80 }
  tab = open_export(plan)
  exact = receive(tab)
  nearest = ([exact.ring] + exact.holes).map(ring => ring[1..].map(by_hand))
  expect homes.any(home => nearest.any(ring => lies_on(ring, home.place)))
  tab.click("5")
  rounded = check_export(tab, plan)
  corners = ([rounded.ring] + rounded.holes).flat_map(ring => ring[1..].list())
  expect corners.size == nearest.sum(ring => ring.size)
  expect corners.count(corner => not nearest.any(ring => ring.has(corner))) == 1
}
