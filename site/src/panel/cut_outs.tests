import test_tabs { BrowserTab, css, open_tab, role, wait }
import ../rules/geometry { Point }
import ../rules/plan { Plan }
import ../testing/judging { expect_homes_judged }
import ../testing/plans {
  five_cut_out_homes, place_of, plan_cut_at, plan_cut_through, starting_scores,
}
import ../testing/reading { drawn_cut_outs, scores }
import ../testing/steps { choose_home, cut_out_at, open_with, point_to }

with test_tabs

fn rows(tab: BrowserTab) -> List<Text> { tab.texts(css(".cut-outs .grow")) }

fn is_offered(tab: BrowserTab) -> Bool { tab.is_visible(role(:button, "Cut out here")) }

fn expect_handles_round(curve: [Point], address: Str, meters: F64) {
  handles = curve.chunks(16).map(span => span[0])
  expect handles.size == 6 and handles[0].x == place_of(address).x
  expect handles.all(handle => (handle.meters_to(place_of(address)) - meters).abs() < 0.1)
}

test "Cut out here leaves a home and its neighbors out, as one step to undo" {
  set_time_limit(120s)
  tab = open_tab("/")
  expect not is_offered(tab) and tab.has_text(css("aside"), "a slow pocket")
  cut_out_at(tab, "42 Mason Lane")
  expect_handles_round(drawn_cut_outs(tab)[0], "42 Mason Lane", 90.0)
  expect scores(tab) == [122, 182, 557, 285]
  expect_homes_judged(tab, Plan(1))
  expect rows(tab) == ["1. Keeps out 7 slow homes and 1 quick one"]
  expect tab.texts(css(".ride-card .verdict, .ride-card strong")) == ["Rightly left out", "5:04"]
  expect not is_offered(tab) and tab.is_focused("Close this ride")
  expect not tab.has_text(css("aside"), "a slow pocket")
  tab.click("Undo")
  expect scores(tab) == starting_scores and rows(tab) == [] and tab.is_disabled("Undo")
  expect is_offered(tab)
}

test "a home that's clicked on the map can be cut out, though one that's pointed at can't" {
  tab = open_tab("/")
  point_to(tab, place_of("42 Mason Lane"))
  expect tab.count(css(".ride-card")) == 1 and not is_offered(tab)
  tab.pointer_down()
  tab.pointer_up()
  tab.click("Cut out here")
  expect scores(tab) == [122, 182, 557, 285]
}

test "near the boundary a cut-out is smaller, or the page says that there's no room" {
  set_time_limit(120s)
  tab = open_tab("/")
  cut_out_at(tab, "85 Damson Street")
  expect tab.has_text(css(".toast"), "There’s no room") and tab.is_disabled("Undo")
  expect scores(tab) == starting_scores and tab.is_focused("Cut out here")
  cut_out_at(tab, "35 Potter Lane")
  expect_handles_round(drawn_cut_outs(tab)[0], "35 Potter Lane", 60.0)
  expect scores(tab) == [125, 181, 558, 282]
}

test "a sixth is refused, and removing one numbers the rest again" {
  set_time_limit(120s)
  tab = open_tab("/")
  for address in five_cut_out_homes { cut_out_at(tab, address) }
  (five, words) = (drawn_cut_outs(tab), rows(tab).map(row => Text(row[2..])))
  cut_out_at(tab, "69 Cedar Avenue")
  expect tab.has_text(css(".toast"), "five cut-outs already") and drawn_cut_outs(tab) == five
  expect scores(tab) == [106, 186, 553, 301]
  tab.click("Remove cut-out 1")
  expect scores(tab) == [113, 185, 554, 294] and drawn_cut_outs(tab) == five[1..]
  expect rows(tab) == [1, 2, 3, 4].map(number => "{number}.{words[number]}")
  expect tab.texts(css(".cut-out-numbers span")) == ["1", "2", "3", "4"]
  tab.click("Undo")
  expect drawn_cut_outs(tab) == five
}

test "a row's numbers are what removing its cut-out gives back, whatever the promise" {
  (number, promise) = each((2, 5), (4, 5), (5, 15), (1, 6))
  tab = open_with(plan_cut_at(five_cut_out_homes))
  tab.type("Longest ride, in minutes", "{promise}")
  (words, before) = (rows(tab)[number - 1].words().list(), scores(tab))
  tab.click("Remove cut-out {number}")
  expect [words[3], words[7]] == ["{scores(tab)[0] - before[0]}", "{scores(tab)[2] - before[2]}"]
}

test "a home that's right on a cut-out's curve is still included" {
  plan = plan_cut_through("42 Mason Lane")
  tab = open_with(plan)
  expect drawn_cut_outs(tab)[0][0] == place_of("42 Mason Lane")
  choose_home(tab, "42 Mason Lane")
  expect tab.texts(css(".ride-card .verdict")) == ["Included but slow"]
  expect scores(tab) == [127, 187, 552, 280]
  expect rows(tab) == ["1. Keeps out 2 slow homes and 6 quick ones"]
  expect_homes_judged(tab, plan)
}

test "a kitchen may stand in a cut-out, and no ride changes" {
  cut = Plan(1).zone().with_cut_out_round(Plan(1).kitchens[0])
  tab = open_with(Plan(1).with_zone(cut))
  expect scores(tab)[1] > starting_scores[1]
  expect_homes_judged(tab, Plan(1))
}
