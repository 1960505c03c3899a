import test_tabs { BrowserTab, css, open_tab, role }
import ./rules/geometry
import ./rules/plan { Plan }
import ./rules/region { Region }
import ./testing/judging { expect_homes_judged, expected_verdicts }
import ./testing/model { expected_seconds }
import ./testing/plans { five_cut_out_homes, plan_cut_at, starting_scores }
import ./testing/reading { drawn_cut_outs, drawn_points, saved_plan, scores }
import ./testing/steps { download, first_visit, fit_to_the_end, open_with, show_export }

with test_tabs

test "the page opens on a town whose homes are marked by their rides" {
  tab = open_tab("/")
  expect tab.texts(css(".town-name")) == ["Everbridge"]
  expect_homes_judged(tab, Plan(1))
  expect drawn_points(tab, ".homes .late").size > 50
  expect drawn_points(tab, ".homes .missed").size > 50
}

test "the zone's area is that of its circle, and its homes are counted" {
  tab = open_tab("/")
  verdicts = expected_verdicts(tab, Plan(1))
  inside = verdicts.count(verdict => verdict is :served | :late)
  times = expected_seconds(Plan(1))
  cut_off =
    List.filled_by(times.size, i => times[i] is none and verdicts[i] == :late).count(it => it)
  expect tab.texts(css(".coverage")) == [
    "The zone covers 4.5 km² and {inside} homes. No route reaches {cut_off} of them, which always count as slow.",
  ]
}

// This is the example in README.md.
test "the circle is fitted, and exported as a polygon that's exact" {
  set_time_limit(5m)
  tab = first_visit()
  expect scores(tab) == starting_scores
  fit_to_the_end(tab)
  expect tab.is_visible("Fitted in 30 moves.") and tab.count(css(".cut-out")) == 5
  expect scores(tab) == [19, 25, 714, 388]
  expect tab.texts(css(".note.verdict"))[0]
    .starts_with("No single move or cut-out that was tried is worth making.")

  show_export(tab)
  expect tab.texts(css(".outcome, .unholed")) == [
    "With 16 corners, 22 homes change sides: 18 added and 4 dropped.",
    "3 cut-outs have no hole at this limit.",
  ]
  tab.click("Exact with 43 corners")
  expect tab.texts(css(".outcome, .unholed"))
    == ["With 43 corners, the polygon includes exactly the same homes as the zone."]
  expect download(tab).name == "everbridge-delivery-zone.geojson"
}

test "a new town is welcomed by its name" {
  tab = first_visit()
  tab.click("New town")
  name = tab.texts(css(".town-name"))[0]
  expect name != "Everbridge" and tab.is_visible("Welcome to {name}. Undo takes you back.")
}

test "a new town keeps the promise, and Undo brings the old one back" {
  tab = open_tab("/")
  tab.type("Longest ride, in minutes", "6")
  tab.click("Close Cedar Bridge")
  tab.click("New town")
  seed = saved_plan(tab).seed
  expect seed != 1
  expect_homes_judged(tab, Plan { ..Plan(seed), promise: 6 })
  tab.click("Undo")
  expect_homes_judged(tab, Plan { ..Plan(1), promise: 6, closed_bridges: ["Cedar Bridge"] })
}

test "going back to a circle changes only the boundary" {
  tab = open_tab("/")
  tab.press_in("Handle 2", "delete")
  tab.click("Close Cedar Bridge")
  tab.click("Back to a circle")
  expect drawn_points(tab, ".outline") == Plan(1).boundary.outline
  expect tab.count("Open Cedar Bridge") == 1
}

test "the help opens from its button or its key, and closes" {
  tab = open_tab("/")
  tab.click("How it works")
  expect tab.has_text(role(:dialog), "18 km/h on the yellow avenues")
  expect tab.has_text(role(:dialog), "press Cut out here")
  expect tab.has_text(role(:dialog), "four or five decimal places")
  tab.click("Got it")
  expect tab.count(role(:dialog)) == 0
  tab.press("?")
  expect tab.count(role(:dialog)) == 1
}

test "every tab fits a phone" {
  tab = open_tab("/")
  tab.resize(360, 740)
  for name in ["Zone", "Town", "Homes", "Export"] {
    tab.click(name)
    test_tabs.wait(1s)
    expect not tab.overflows_horizontally(css("html"))
      and not tab.overflows_horizontally(css("aside"))
  }
}

test "whatever is pressed, the cut-outs stay in their places and the page keeps going" {
  set_time_limit(120s)
  tab = open_with(plan_cut_at(five_cut_out_homes))
  tab.run_random_steps(40)
  shown = Region { outer: drawn_points(tab, ".outline"), holes: drawn_cut_outs(tab) }
  expect shown.has_holes_inside() and shown.has_holes_apart()
}

test "whatever is pressed, the curve stays whole and the page keeps going" {
  set_time_limit(120s)
  tab = open_tab("/")
  tab.run_random_steps(80)
  expect geometry.is_simple(drawn_points(tab, ".outline"))
}
