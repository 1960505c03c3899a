import test_tabs { BrowserTab, css, open_tab, wait }
import ../rules/plan { Plan }
import ../rules/survey { Verdict }
import ../testing/judging { expected_verdicts }
import ../testing/model { expected_seconds, ride_text }
import ../testing/reading { drawn_points, listed_homes }
import ../testing/steps { choose_from_list, open_with, point_to }
import ../town/builder

with test_tabs

test "the list has the slow and missed homes of a street, with the longest rides first" {
  tab = open_tab("/")
  (times, verdicts) = (expected_seconds(Plan(1)), expected_verdicts(tab, Plan(1)))
  var rows = List<(Int, List<Text>)>()
  for index, home in builder.build(1).homes {
    if not home.address.contains("Hazel") or verdicts[index] is :served | :left_out { continue }
    seconds = times[index] else 9999
    ride = if seconds == 9999 { "No route" } else { "{seconds / 60}:{(seconds % 60).zero_pad(2)}" }
    rows.push(
      (seconds, [home.address, if verdicts[index] == :late { "Slow" } else { "Missed" }, ride])
    )
  }

  tab.click("Homes")
  expect tab.is_visible("{verdicts.count(it => it is :late | :missed)} homes on the wrong side")
  tab.type("Search for an address", "Hazel")
  wait(1s)
  expect rows.size > 3
  expect tab.texts(css(".home-table td")) == rows.sorted_by(row => -row.0).flat_map(row => row.1)
}

test "the list has every slow and missed home, down to its end" {
  set_time_limit(120s)
  plan = Plan { ..Plan(47), promise: 6 }
  tab = open_with(plan)
  (times, verdicts) = (expected_seconds(plan), expected_verdicts(tab, plan))
  var rows = List<(Int, List<Text>)>()
  for index, home in builder.build(47).homes {
    if verdicts[index] is :served | :left_out { continue }
    problem = if verdicts[index] == :late { "Slow" } else { "Missed" }
    rows.push((times[index] else 9999, [home.address, problem, ride_text(times[index])]))
  }

  tab.click("Homes")
  expect rows.size > 200
  expect listed_homes(tab) == rows.sorted_by(row => -row.0).map(row => row.1)
}

test "choosing a home in the list shows its ride, until Escape is pressed" {
  tab = open_tab("/")
  tab.click("Homes")
  address = tab.texts(css(".address"))[0]

  // The whole map comes into view, even if that home is the one that's pinned already.
  for _ in 0..2 {
    tab.click("Zoom in")
    wait(1s)
    tab.click(address)
    expect tab.is_disabled("Zoom out")
  }

  expect tab.texts(css(".ride-card h2")) == [address]
  expect tab.is_visible("No route leads here, so an order would always be late.")
  tab.press("escape")
  expect tab.count(css(".ride-card")) == 0
}

test "the keys can show the ride to a home that's served on time" {
  tab = open_tab("/")
  choose_from_list(tab, "70 Maple Street")
  expect tab.texts(css(".ride-card h2, .ride-card p"))[..3]
    == ["70 Maple Street", "Served on time", "3:43 from kitchen B"]
}

test "whatever a home's verdict, the keys show the ride that pointing at it does" {
  set_time_limit(120s)
  (verdict, status) = each(
    (Verdict.served, "Served"),
    (Verdict.late, "Slow"),
    (Verdict.missed, "Missed"),
    (Verdict.left_out, "Left out"),
  )
  tab = open_tab("/")
  (homes, verdicts) = (builder.build(1).homes, expected_verdicts(tab, Plan(1)))

  // A home near the curve could be under a handle.
  index = List.filled_by(homes.size, it => it).first_where(it => {
    verdicts[it] == verdict
      and Plan(1).boundary.outline.all(point => point.meters_to(homes[it].place) > 120.0)
  }) else panic("each verdict has such a home")

  point_to(tab, homes[index].place)
  (card, route) = (tab.texts(css(".ride-card")), drawn_points(tab, ".route"))
  tab.hover("Zone")

  choose_from_list(tab, homes[index].address)
  expect tab.texts(css(".ride-card")) == card and drawn_points(tab, ".route") == route
  expect listed_homes(tab)
    .has([homes[index].address, status, ride_text(expected_seconds(Plan(1))[index])])
  expect tab.is_visible("All 1,146 homes")
}
