import test_tabs { css, open_tab }
import ../rules/curve { Curve }
import ../rules/geometry { Point }
import ../rules/plan { Plan, Seed }
import ../testing/judging { expect_homes_judged, expected_verdicts }
import ../testing/model { expected_seconds }
import ../testing/reading { drawn_kitchens, drawn_points, saved_plan }
import ../testing/steps { first_visit, open_with, pull }
import ../town/builder

with test_tabs

test "a dragged kitchen lands on a junction, and the rides start from there" {
  tab = open_tab("/")
  target = Point { x: 21_000, y: 8000 }
  pull(tab, "Kitchen A", target)
  tab.pointer_up()
  kitchens = drawn_kitchens(tab, 1)
  expect kitchens[0].meters_to(target) < 110.0 and kitchens[1] == Plan(1).kitchens[1]
  expect_homes_judged(tab, Plan { ..Plan(1), kitchens })
}

test "a kitchen can't be put on another, and an arrow key moves it a block" {
  tab = open_tab("/")
  pull(tab, "Kitchen A", Plan(1).kitchens[1])
  tab.pointer_up()
  dropped = drawn_kitchens(tab, 1)
  expect dropped[0] != dropped[1]
  tab.press_in("Kitchen B", "right")
  expect 900 < drawn_kitchens(tab, 1)[1].x - dropped[1].x < 2000
}

test "there are from one to four kitchens" {
  tab = open_tab("/")
  tab.click("Town")
  tab.click("Add a kitchen")
  tab.click("Add a kitchen")
  expect tab.is_disabled("Add a kitchen")
  kitchens = drawn_kitchens(tab, 1)
  expect Set.of(kitchens).size == 4 and tab.count(css(".kitchens li")) == 4
  expect_homes_judged(tab, Plan { ..Plan(1), kitchens })
  for letter in ["D", "A", "B"] { tab.click("Remove kitchen {letter}") }
  expect tab.is_disabled("Remove kitchen A") and drawn_kitchens(tab, 1) == [kitchens[1]]
}

test "only the one-way bridge is marked as one" {
  tab = first_visit()
  tab.click("Town")
  expect tab.texts(css(".bridges .grow", showing: "one-way")) == ["Hawthorn Bridge one-way"]
}

test "closing the bridges cuts off the far bank, whose included homes count as slow" {
  tab = open_tab("/")
  tab.click("Town")
  tab.click("Remove kitchen B")
  bridges = builder.build(1).bridges().map(bridge => bridge.name)
  for name in bridges {
    expect tab.is_checked("{name} is open")
    tab.click("{name} is open")
    expect not tab.is_checked("{name} is open")
  }

  cut_off = Plan { ..Plan(1), kitchens: [Plan(1).kitchens[0]], closed_bridges: bridges }
  expect_homes_judged(tab, cut_off)
  tab.click("Zone")
  tab.type("Longest ride, in minutes", "15")
  expect drawn_points(tab, ".homes .late").size > 300
  tab.click("Open {bridges[0]}")
  expect_homes_judged(tab, Plan { ..cut_off, promise: 15, closed_bridges: bridges[1..] })
}

test "a new kitchen opens by the included home that waits longest, and is listed by its streets" {
  tab = open_tab("/")
  (town, times) = (builder.build(1), expected_seconds(Plan(1)))
  verdicts = expected_verdicts(tab, Plan(1))
  slowest = List
      .filled_by(times.size, index => index)
      .filter(index => verdicts[index] == :late)
      .max_by(index => times[index] else 0)
    else panic("some homes are late")
  tab.click("Town")
  tab.click("Add a kitchen")
  street = town.streets.first_where(it => it.spots.has(town.homes[slowest].spot))
    else panic("a home is on a street")
  expect street.is_one_way and drawn_kitchens(tab, 1)[2] == town.spots[street.spots[0]]
  expect tab.texts(css(".kitchens .grow"))[..2]
    == ["Elder Street & Fisher Avenue", "Juniper Street & Mercer Avenue"]
}

fn expect_new_kitchen_serves_the_slowest(plan: Plan) {
  tab = open_with(plan)
  (times, verdicts) = (expected_seconds(plan), expected_verdicts(tab, plan))
  slowest = List
      .filled_by(times.size, index => index)
      .filter(index => verdicts[index] is :served | :late)
      .max_by(index => times[index] else 0)
    else panic("the zone has homes")
  tab.click("Town")
  tab.click("Add a kitchen")
  after = expected_seconds(saved_plan(tab))

  // No block takes longer than this to ride.
  expect after[slowest] is some(seconds) and seconds <= 60
}

test "a new kitchen avoids the corner with no way out that's nearest the slowest home in town 10" {
  expect_new_kitchen_serves_the_slowest(Plan(10))
}

fn zone_around_one_home(seed: Seed, pick: Int) -> Plan {
  homes = builder.build(seed).homes
  boundary = Curve.circle(homes[pick % homes.size].place, 40.0, 3) else panic("it has room")
  Plan { ..Plan(seed), boundary }
}

test "a new kitchen doesn't open just past the slowest home on a one-way lane" {
  expect_new_kitchen_serves_the_slowest(zone_around_one_home(256, 45_529))
}

test "a new kitchen is within a block's ride of the slowest home, wherever the zone is" (
  seed: Seed,
  pick: u16,
) {
  set_time_limit(120s)
  expect_new_kitchen_serves_the_slowest(zone_around_one_home(seed, pick))
}

test "a saved kitchen that's off the map is drawn at the junction that its rides start from" {
  saved = Point { x: -5000, y: 100 }
  tab = open_with(Plan { ..Plan(1), kitchens: [saved] })
  kitchens = drawn_kitchens(tab, 1)
  expect kitchens == [builder.build(1).snap(saved)]
  expect_homes_judged(tab, Plan { ..Plan(1), kitchens })
}

// The session's claim, that each kitchen stands at a junction, is tested as the page opens.
test "wherever a saved plan has its kitchens, they stand at junctions" (kitchens: [Point; 2]) {
  set_time_limit(120s)
  tab = open_with(Plan { ..Plan(1), kitchens: kitchens.list() })
  town = builder.build(1)
  expect_homes_judged(tab, Plan { ..Plan(1), kitchens: kitchens.map(it => town.snap(it)) })
}
