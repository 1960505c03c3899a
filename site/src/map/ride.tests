import test_tabs { BoundingBox, BrowserTab, css, open_tab, wait }
import ../rules/curve { Curve }
import ../rules/geometry { Point }
import ../rules/plan { Plan, Seed }
import ../testing/judging { expected_verdicts }
import ../testing/model { expected_seconds, ride_text }
import ../testing/plans { place_of, starting_scores }
import ../testing/reading { drawn_points, encloses, scores }
import ../testing/steps { choose_home, click_at, open_sized, point_to }
import ../town/builder

with test_tabs

// The slowest home that can be reached, among those near the middle of the map.
fn slow_home() -> Int {
  homes = builder.build(1).homes
  times = expected_seconds(Plan(1))
  List
      .filled_by(homes.size, index => index)
      .filter(index => homes[index].place.meters_to(Point { x: 18_000, y: 13_500 }) < 700.0)
      .max_by(index => times[index] else 0)
    else panic("the middle of town has homes")
}

test "pointing at a home shows its time, and a route that keeps to the streets" {
  (town, first, index) = (builder.build(1), Plan(1), slow_home())
  (home, seconds) = (town.homes[index], expected_seconds(first)[index] else 0)
  tab = open_tab("/")
  point_to(tab, home.place)
  route = drawn_points(tab, ".route")
  expect route.last() == home.place and route[route.size - 2] == town.spots[home.spot]
  var meters = town.spots[home.spot].meters_to(home.place)
  for step in 1..route.size - 1 {
    hop = [route[step - 1], route[step]]
    meters += hop[0].meters_to(hop[1])
    expect town.streets.any(street => {
      course = town.course_of(street)
      [0, 1, 2].any(
        at => course[at..at + 2] == hop
          or (not street.is_one_way and course[at..at + 2] == hop.reversed())
      )
    })
  }

  kitchen = ["A", "B"][first.kitchens.find(route[0]) else panic("it starts at no kitchen")]
  straight = route[0].meters_to(home.place)
  expect tab.texts(css(".ride-card h2, .ride-card p")) == [
    home.address,
    expected_verdicts(tab, first)[index].label,
    "{seconds / 60}:{(seconds % 60).zero_pad(2)} from kitchen {kitchen}",
    "{(meters / 1000.0).to_fixed(2)} km by road, {(straight / 1000.0).to_fixed(2)} km in a straight line",
  ]
  tab.hover("Zone")
  expect tab.count(css(".ride-card")) == 0
}

test "a home's ride is from whichever kitchen is quicker" {
  (kitchen, letter) = each((0, "A"), (1, "B"))
  first = Plan(1)
  times = expected_seconds(Plan { ..first, kitchens: [first.kitchens[kitchen]] })
  index = times.find_where(it => 60 <= (it else 0) <= 70) else panic("no home is a minute away")
  tab = open_tab("/")
  point_to(tab, builder.build(1).homes[index].place)
  expect drawn_points(tab, ".route")[0] == first.kitchens[kitchen]
  expect tab.texts(css(".ride-card p"))[1] == "{ride_text(times[index])} from kitchen {letter}"
}

test "a click pins a home until it's closed, and panning pins nothing" {
  home = builder.build(1).homes[slow_home()]
  tab = open_tab("/")
  click_at(tab, home.place)
  tab.hover("Zone")
  expect tab.texts(css(".ride-card h2")) == [home.address]
  tab.click("Close this ride")
  expect tab.count(css(".ride-card")) == 0

  tab.click("Zoom in")
  wait(1s)
  point_to(tab, home.place)
  tab.pointer_down()
  point_to(tab, home.place.moved(100.0, 0.0))
  tab.pointer_up()
  tab.hover("Zone")
  expect tab.count(css(".ride-card")) == 0
}

test "a home that can't be reached has no route" {
  // The first such home is under a handle.
  index = expected_seconds(Plan(1)).find_last(none) else panic("every home can be reached")
  tab = open_tab("/")
  point_to(tab, builder.build(1).homes[index].place)
  expect tab.is_visible("No route leads here, so an order would always be late.")
  expect tab.count(css(".route")) == 0
}

test "the distance by road goes right up to the home" {
  set_time_limit(120s)
  (address, time, by_road, straight) = each(
    ("42 Fisher Avenue", some("0:12"), "0.09", "0.08"),
    ("76 Juniper Street", none, "0.08", "0.07"),
    ("27 Fisher Avenue", none, "0.59", "0.58"),
    ("75 Glover Lane", some("5:51"), "1.55", "1.07"),
  )
  tab = open_tab("/")
  choose_home(tab, address)
  expect tab.is_visible("{by_road} km by road, {straight} km in a straight line")
  if time is some(shown) { expect tab.texts(css(".ride-card strong")) == [shown] }
  expect scores(tab) == starting_scores
}

// Where a kitchen is dropped, in hundreds of units.
data Site { x: Int, y: Int } where 0 <= x <= 360 and 0 <= y <= 270

test "in any town, no card gives a road that's shorter than the straight line" (
  seed: Seed,
  site: Site,
) {
  town = builder.build(seed)
  rides = town.rides_from([Point { x: 100 * site.x, y: 100 * site.y }], [])
  for home in town.homes {
    card = distances(Trip.to(home, town, rides) else continue, home)
    [by_road, straight] =
      card.words().list().filter_map(word => word.to_float()) else panic("a card has two distances")
    expect by_road >= straight
  }
}

// The home, its route and its kitchen are all in the frame, and clear of the card.
fn expect_ride_in_view(tab: BrowserTab) {
  (frame, card) = (tab.bounding_box(css(".frame")), tab.bounding_box(css(".ride-card")))
  var parts = tab.bounding_boxes(css(".target, .route"))
  if tab.texts(css(".ride-card p"))[1].cut_text("from kitchen ").1 is some(letter) {
    parts.push(tab.bounding_box("Kitchen {letter}"))
  }

  expect not parts.is_empty()
  for part in parts { expect encloses(frame, part) and not part.overlaps(card) }
}

test "on a phone, a home that's chosen from the list is seen with its ride and its card" {
  tab = open_sized(Plan(1), 390, 800)
  tab.tap("Homes")
  tab.type("Search for an address", "75 Glover Lane")
  wait(1s)
  tab.tap("75 Glover Lane")
  wait(1s)
  expect_ride_in_view(tab)
  expect tab.texts(css(".ride-card h2, .ride-card p")) == [
    "75 Glover Lane",
    "Included but slow",
    "5:51 from kitchen B",
    "1.55 km by road, 1.07 km in a straight line",
  ]
  tab.tap("Cut out here")
  expect tab.count(css(".cut-out")) == 1
}

test "in a small window, each of the listed homes is seen with its ride" {
  set_time_limit(5m)
  (width, height) = each((390, 664), (320, 568), (800, 360))
  tab = open_sized(Plan(1), width, height)
  tab.press_in("Homes", "enter")
  wait(1s)
  tab.focus(tab.texts(css(".home-table .address"))[0])
  var seen = Set<Text>()
  for _ in 0..310 {
    tab.press("enter")
    expect_ride_in_view(tab)
    seen.add(tab.texts(css(".ride-card h2"))[0])
    tab.press("tab")
  }

  expect seen.size == 310
}

// The homes that are furthest toward each corner of the map, and one that has no route.
fn far_homes(plan: Plan) -> List<Home> {
  homes = builder.build(plan.seed).homes
  corners = [(1, 1), (1, -1), (-1, 1), (-1, -1)].filter_map(
    ((across, down)) => homes.max_by(home => across * home.place.x + down * home.place.y)
  )
  corners + [homes[expected_seconds(plan).find_last(none) else panic("all have a route")]]
}

// All that the card says is in the window, and the map is where it was.
fn expect_card_shown(tab: BrowserTab, sheet: BoundingBox) {
  card = tab.bounding_box(css(".ride-card"))
  expect encloses(tab.bounding_box(css(".app")), card)
  expect tab.bounding_boxes(css(".ride-card h2, .ride-card p")).all(line => encloses(card, line))
  expect not tab.overflows_horizontally(css(".ride-card"))
  expect tab.bounding_box(css(".sheet")) == sheet
}

test "at any size, no card hides its ride or shifts the map, however its home was chosen" {
  set_time_limit(5m)
  (width, height) = each(
    (320, 360),
    (361, 360),
    (568, 360),
    (1400, 360),
    (320, 1000),
    (820, 821),
    (821, 1200),
    (1024, 768),
    (1400, 900),
  )

  // With one kitchen, some rides cross the whole town. The zone's handles cover none of these
  // homes.
  boundary = Curve.circle(Point { x: 18_000, y: 13_500 }, 200.0, 3) else panic("it fits")
  plan = Plan { ..Plan(1), boundary, kitchens: Plan(1).kitchens[1..] }
  tab = open_sized(plan, width, height)
  sheet = tab.bounding_box(css(".sheet"))
  for home in far_homes(plan) {
    point_to(tab, home.place)
    expect tab.texts(css(".ride-card h2")) == [home.address]
    expect_card_shown(tab, sheet)
    expect_ride_in_view(tab)
    tab.pointer_down()
    tab.pointer_up()
    tab.hover("Undo")

    // A click is at a whole pixel, which on a small map can be nearer to the home next door.
    clicked = place_of(tab.texts(css(".ride-card h2"))[0])
    expect clicked.meters_to(home.place) <= 3.0 * 4000.0 / sheet.width
    expect_card_shown(tab, sheet)
    expect_ride_in_view(tab)
    tab.press("escape")
  }

  // The list's choice is shown even if the map was zoomed in, with the mouse left on another home.
  for home in far_homes(plan) {
    tab.press_in("Zoom in", "enter")
    wait(1s)
    point_to(tab, place_of("42 Mason Lane"))
    choose_home(tab, home.address)
    wait(1s)
    expect tab.texts(css(".ride-card h2")) == [home.address]
    expect_card_shown(tab, sheet)
    expect_ride_in_view(tab)
  }
}

test "the handles let a listed home's ride show through, until one of them is chosen" {
  tab = open_tab("/")
  choose_home(tab, "75 Glover Lane")
  expect tab.count(css(".see-through")) == tab.count(css(".handle, .adder"))
  tab.click("Handle 1")
  expect tab.count(css(".see-through")) == 0 and tab.count(css(".route")) == 1

  // A home that can be clicked is in view already.
  click_at(tab, place_of("42 Mason Lane"))
  expect tab.count(css(".see-through")) == 0 and tab.is_visible("Cut out here")
}
