import json
import test_tabs { BrowserTab, becomes_true, css, open_tab, wait }
import ../rules/curve { Curve, handles_round }
import ../rules/geometry { Point }
import ../rules/plan { Plan }
import ../rules/zone { Zone }
import ../testing/judging { expect_homes_judged }
import ../testing/model { is_encircled }
import ../testing/plans { place_of }
import ../testing/reading { drawn_cut_outs, drawn_points, handle_place, saved_plan, score }
import ../testing/steps { first_visit, open_with }

with test_tabs

fn open_with_suggestions() -> BrowserTab {
  tab = open_tab("/")
  wait(1s)
  tab
}

fn effect(change: Int, word: Str) -> List<Text> {
  if change == 0 { return [] }
  [if change < 0 { "{-change} fewer {word}" } else { "{change} more {word}" }]
}

// The weights are written out again, from the words under Favor.
fn cost(tab: BrowserTab, plan: Plan) -> Int {
  (late, missed) = (score(tab, :late), score(tab, :missed))
  match plan.priority {
    :punctuality => 3 * late + missed
    :balance => late + missed
    :reach => late + 3 * missed
  }
}

// What a suggestion showed, before it was applied.
data Shown { words: Text, arrow: List<Point>, preview: List<Point> }

// Its effects have to be just those that it gave, and to lower the cost. `plan` has all but the
// curves.
fn apply_suggestion(tab: BrowserTab, number: Int, plan: Plan, by_key: Bool = false) -> Shown {
  wait(1s)
  (late, missed, cost_before) = (score(tab, :late), score(tab, :missed), cost(tab, plan))
  (row, button) = (".suggestions li:nth-child({number})", "Apply suggestion {number}")
  effects = tab.texts(css("{row} .effect"))
  if by_key { tab.focus(button) } else { tab.hover(button) }
  shown = Shown {
    words: tab.texts(css("{row} .move"))[0],
    arrow: drawn_points(tab, ".advice:nth-of-type({number}) .arrow"),
    preview: drawn_points(tab, ".preview"),
  }

  if by_key { tab.press("enter") } else { tab.click(button) }
  expect effects
    == effect(score(tab, :late) - late, "slow") + effect(score(tab, :missed) - missed, "missed")
  expect cost(tab, plan) < cost_before
  expect_homes_judged(tab, plan)
  shown
}

fn drawn_handles(tab: BrowserTab) -> List<Point> {
  List.filled_by(tab.count(css(".handle")), index => handle_place(tab, index + 1))
}

test "a suggestion does what its words, its arrow and its preview say" {
  tab = open_tab("/")
  handles = drawn_handles(tab)
  shown = apply_suggestion(tab, each(1, 2, 3), Plan(1))
  words = shown.words.words().list()
  handle = words[2].to_int() else panic("the first suggestions move old handles")
  (from, to) = (handles[handle - 1], handle_place(tab, handle))
  expect drawn_points(tab, ".outline") == shown.preview and shown.arrow[..2] == [from, to]
  expect words[4] == from.meters_to(to).to_fixed(0)
}

test "a suggestion that adds a handle puts it where it says, and leaves the others alone" {
  // The first of these goes in the span that closes the ring.
  (number, after) = each((2, 6), (3, 3))
  boundary = Curve.circle(Point { x: 18_000, y: 13_500 }, 1000.0, 6) else panic("it fits")
  plan = Plan { ..Plan(3), boundary, promise: 4, priority: :reach }
  tab = open_with(plan)
  (handles, plus) = (drawn_handles(tab), drawn_points(tab, ".outline")[16 * after - 8])
  Shown { words, arrow, .. } = apply_suggestion(tab, number, plan)
  expect arrow[0] == plus and drawn_handles(tab) == handles[..after] + [arrow[1]] + handles[after..]
  expect words.starts_with("Add a handle after {after}, {plus.meters_to(arrow[1]).to_fixed(0)} m ")
}

type Change = promise | bridge | kitchen | town

test "a suggestion's figures follow each change to the plan" {
  change = each(Change.promise, Change.bridge, Change.kitchen, Change.town)
  tab = open_with_suggestions()
  match change {
    :promise => tab.type("Longest ride, in minutes", "7")
    :bridge => tab.click("Close Laurel Bridge")
    :kitchen => tab.press_in("Kitchen A", "left")
    :town => tab.click("New town")
  }

  expect tab.count(css(".arrow")) == 0
  plan = if change == :promise { Plan { ..Plan(1), promise: 7 } } else { saved_plan(tab) }
  _ = apply_suggestion(tab, 1, plan)
}

test "each point of the compass is named" {
  (x, y, way) = each(
    (9, 1, "east"),
    (7, 6, "south-east"),
    (-1, 9, "south"),
    (-7, 6, "south-west"),
    (-9, 1, "west"),
    (-9, -1, "west"),
    (-6, -7, "north-west"),
    (1, -9, "north"),
    (7, -6, "north-east"),
  )
  (from, to) = (Point { x: 0, y: 0 }, Point { x: 100 * x, y: 100 * y })
  expect describe(Move { handle: 0, is_new: false, from, to }).ends_with(" m {way}")
}

test "a move is described by its length and its point of the compass" {
  from = Point { x: 0, y: 0 }
  expect describe(Move { handle: 0, is_new: false, from, to: Point { x: 0, y: -900 } })
    == "Move handle 1 by 100 m north"
  expect describe(Move { handle: 4, is_new: true, from, to: Point { x: -270, y: 360 } })
    == "Add a handle after 4, 50 m south-west"
}

test "a suggestion for an older plan can't be applied" {
  tab = open_with_suggestions()
  tab.focus("Apply suggestion 1")
  tab.press("enter")
  once = drawn_points(tab, ".outline")
  tab.press_in("Apply suggestion 2", "enter")
  expect drawn_points(tab, ".outline") == once and tab.count(css(".arrow")) == 0
  wait(1s)
  expect tab.count(css(".arrow")) == 3
  tab.press("enter")
  expect drawn_points(tab, ".outline") != once
}

// This is where the first 24 moves of a fit take Everbridge's boundary.
fn fitted_zone() -> Zone {
  places = [
    (18_270, 2700), (18_647, 16_202), (22_268, 12_102), (23_676, 5140), (25_884, 6672),
    (26_871, 9180), (32_736, 17_738), (26_755, 25_310), (20_693, 25_972), (15_692, 23_293),
    (13_147, 22_699), (9941, 20_665), (10_515, 19_146), (7037, 12_891), (7430, 6172),
    (7725, 5128), (10_511, 4287), (13_867, 642),
  ]
  Zone(Curve.through(places.map(((x, y)) => Point { x, y })) else panic("they're allowed"))
}

test "a new cut-out is where its words, its arrow and its preview say" {
  tab = open_with(Plan(1).with_zone(fitted_zone()))
  expect (score(tab, :late), score(tab, :missed)) == (39, 25)
  shown = apply_suggestion(tab, each(1, 2, 3), Plan(1), by_key: true)
  expect drawn_cut_outs(tab) == [shown.preview]
  expect drawn_points(tab, ".outline") == fitted_zone().boundary.outline
  home = place_of(shown.words.strip_prefix("Add a cut-out near ") else "")
  expect is_encircled(shown.preview, home) and shown.arrow[1] == shown.preview[0]
  tab.click("Undo")
  expect drawn_cut_outs(tab).is_empty() and tab.is_disabled("Undo")
}

test "a cut-out's handle is moved as its words, its arrow and its preview say" {
  zone = fitted_zone().with_cut_out(handles_round(place_of("42 Mason Lane"), 60.0, 6))
  tab = open_with(Plan(1).with_zone(zone))
  shown = apply_suggestion(tab, 1, Plan(1), by_key: true)
  (from, to) = (shown.arrow[0], shown.arrow[1])
  handle = zone.cut_outs[0].handles.find(from) else panic("the arrow starts at no handle")
  expect drawn_cut_outs(tab) == [shown.preview] and shown.preview[16 * handle] == to
  expect shown.words.starts_with(
    "Move handle {handle + 1} of cut-out 1 by {from.meters_to(to).to_fixed(0)} m "
  )
  expect drawn_points(tab, ".outline") == zone.boundary.outline
}

test "a cut-out that only does harm is removed, as its words and its preview say" {
  zone = fitted_zone().with_cut_out(handles_round(place_of("46 Aspen Street"), 52.0, 6))
  tab = open_with(Plan(1).with_zone(zone))
  shown = apply_suggestion(tab, 1, Plan(1), by_key: true)
  expect shown.words == "Remove cut-out 1" and shown.preview == zone.cut_outs[0].outline
  expect shown.arrow[1] == shown.preview[0]
  expect drawn_cut_outs(tab).is_empty() and score(tab, :missed) == 25
}

test "a preview doesn't outlast a visit to another panel" {
  tab = open_with_suggestions()
  tab.hover("Apply suggestion 1")
  expect tab.count(css(".preview")) == 1
  tab.press_in("Town", "enter")
  tab.click("Zone")
  wait(1s)
  expect tab.count(css(".preview")) == 0
}

type Leaving = moves_on | other_panel | no_suggestions

test "a preview shows only while its row is pointed at, however that ends" {
  (is_by_key, leaving) = (each(false, true), each(Leaving.all))
  tab = open_with_suggestions()
  if is_by_key { tab.focus("Apply suggestion 2") } else { tab.hover("Apply suggestion 2") }
  expect tab.count(css(".preview")) == 1
  match leaving {
    :moves_on => {}
    :other_panel => tab.press_in("Town", "enter")
    :no_suggestions => {
      // This zone is far from the few homes that a kitchen on the island can reach.
      boundary = Curve.circle(Point { x: 1000, y: 26_000 }, 60.0, 3) else panic("it fits")
      island = Plan { ..Plan(1), boundary, kitchens: [Point { x: 28_500, y: 10_000 }] }
      tab.store(:local, "plan", json.encode(island))
      wait(1s)
      expect tab.count(css(".suggestions li")) == 0
    }
  }

  tab.click("Zone")
  tab.store(:local, "plan", json.encode(Plan(2)))
  wait(1s)
  expect tab.count(css(".arrow")) == 3 and tab.count(css(".preview")) == 0
}

test "each choice under Favor says how it weighs the two mistakes" {
  tab = first_visit()
  for (choice, words) in [
    ("Punctuality", "One slow home is as bad as three missed ones."),
    ("Balance", "A slow home and a missed one are equally bad."),
    ("Reach", "One missed home is as bad as three slow ones."),
  ] {
    tab.click(choice)
    expect tab.is_visible(words)
  }
}
