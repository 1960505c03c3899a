import json
import test_tabs { BrowserTab, css, open_tab, role }
import ./rules/geometry
import ./rules/plan { Plan }
import ./rules/region { Region }
import ./testing/judging { expect_homes_judged, expected_verdicts }
import ./testing/model { expected_seconds }
import ./testing/plans { five_cut_out_homes, plan_cut_at }
import ./testing/reading { drawn_cut_outs, drawn_points, saved_plan }
import ./testing/steps { open_with }

with test_tabs

test "the page opens on a town whose homes are marked by their rides" {
  tab = open_tab("/")
  expect tab.texts(css(".town-name")) == ["Everbridge"]
  expect_homes_judged(tab, Plan(1))
  expect drawn_points(tab, ".homes .late").size > 50
  expect drawn_points(tab, ".homes .missed").size > 50
}

test "the zone's area is that of its circle, and its homes are counted" {
  tab = open_tab("/")
  verdicts = expected_verdicts(tab, Plan(1))
  inside = verdicts.count(verdict => verdict is :served | :late)
  times = expected_seconds(Plan(1))
  cut_off =
    List.filled_by(times.size, i => times[i] is none and verdicts[i] == :late).count(it => it)
  expect tab.texts(css(".coverage")) == [
    "The zone covers 4.5 km² and {inside} homes. No route reaches {cut_off} of them, which always count as slow.",
  ]
}

test "the plan is still there after a reload, and so is an undo" {
  tab = open_tab("/")
  tab.press_in("Handle 1", "shift+down")
  tab.type("Longest ride, in minutes", "7")
  tab.click("Close Cedar Bridge")
  tab.click("Close Fisher Bridge")
  tab.click("Undo")
  outline = drawn_points(tab, ".outline")
  tab.reload()
  expect drawn_points(tab, ".outline") == outline and outline != Plan(1).boundary.outline
  expect_homes_judged(tab, Plan { ..Plan(1), promise: 7, closed_bridges: ["Cedar Bridge"] })
}

test "a saved plan that's damaged gives way to the first town" {
  damage = each(
    (`"promise":5`, `"promise":0`),
    (`"boundary":[`, `"boundary":[{"x":18000,"y":27000},`),
    ("}", ""),
  )
  tab = test_tabs.open_blank_tab()
  tab.store(:local, "plan", json.encode(Plan(2)).replace(damage.0, damage.1))
  tab.visit("/")
  expect_homes_judged(tab, Plan(1))
}

const unreadable_warning = "The saved plan couldn’t be read, so this is a new one."

test "the manager is told when her saved plan can't be read" {
  tab = test_tabs.open_blank_tab()
  tab.store(:local, "plan", json.encode(Plan(2))[..100])
  tab.visit("/")
  test_tabs.wait(1m)
  expect tab.is_visible(unreadable_warning)
}

test "what's saved is either shown, or warned of and kept, whenever it arrives" {
  whole = json.encode(Plan(2))
  text = each(whole, "", "[]", whole[..100], whole.replace(`"promise":5`, `"promise":99`))
  is_open_already = each(false, true)
  tab = test_tabs.open_blank_tab()
  if is_open_already { tab.visit("/") }
  tab.store(:local, "plan", text)
  if not is_open_already { tab.visit("/") }
  test_tabs.wait(1m)
  expect tab.is_visible(unreadable_warning) == (text != whole)
  expect_homes_judged(tab, Plan(if text == whole { 2 } else { 1 }))
  tab.click("Reach")
  expect text == whole or tab.stored(:local, "plan.unread") == text
}

test "a second tab's change is followed, and can't be undone from the first" {
  (first, second) = (open_tab("/"), open_tab("/"))
  first.click("Close Cedar Bridge")
  test_tabs.wait(1s)
  second.press_in("Handle 16", "delete")
  test_tabs.wait(1s)
  expect first.count(css(".handle")) == 15 and first.is_disabled("Undo")
  expect_homes_judged(first, Plan { ..Plan(1), closed_bridges: ["Cedar Bridge"] })
}

// A saved plan names its town by seed, so a change to these figures moves the streets under it.
test "a plan that was saved earlier opens on the same streets, with the same verdicts" {
  tab = test_tabs.open_blank_tab()
  tab.store(
    :local,
    "plan",
    `{"seed":47,"boundary":[{"x":18000,"y":4500},{"x":27000,"y":13500},{"x":18000,"y":22500},`
      + `{"x":9000,"y":13500}],"kitchens":[{"x":13170,"y":11220},{"x":23419,"y":16862}],`
      + `"closed_bridges":["Cedar Bridge"],"promise":7,"priority":"reach","corner_limit":9}`,
  )
  tab.visit("/")
  expect_homes_judged(tab, saved_plan(tab))
  expect tab.texts(css(".town-name, .score dd")) == ["Penbridge", "0", "692", "443", "72"]
}

test "a new town keeps the promise, and Undo brings the old one back" {
  tab = open_tab("/")
  tab.type("Longest ride, in minutes", "6")
  tab.click("Close Cedar Bridge")
  tab.click("New town")
  seed = saved_plan(tab).seed
  expect seed != 1
  expect_homes_judged(tab, Plan { ..Plan(seed), promise: 6 })
  tab.click("Undo")
  expect_homes_judged(tab, Plan { ..Plan(1), promise: 6, closed_bridges: ["Cedar Bridge"] })
}

test "going back to a circle changes only the boundary" {
  tab = open_tab("/")
  tab.press_in("Handle 2", "delete")
  tab.click("Close Cedar Bridge")
  tab.click("Back to a circle")
  expect drawn_points(tab, ".outline") == Plan(1).boundary.outline
  expect tab.count("Open Cedar Bridge") == 1
}

test "the help opens from its button or its key, and closes" {
  tab = open_tab("/")
  tab.click("How it works")
  expect tab.has_text(role(:dialog), "18 km/h on the yellow avenues")
  expect tab.has_text(role(:dialog), "press Cut out here")
  expect tab.has_text(role(:dialog), "four or five decimal places")
  tab.click("Got it")
  expect tab.count(role(:dialog)) == 0
  tab.press("?")
  expect tab.count(role(:dialog)) == 1
}

test "every tab fits a phone" {
  tab = open_tab("/")
  tab.resize(360, 740)
  for name in ["Zone", "Town", "Homes", "Export"] {
    tab.click(name)
    test_tabs.wait(1s)
    expect not tab.overflows_horizontally(css("html"))
      and not tab.overflows_horizontally(css("aside"))
  }
}

test "whatever is pressed, the cut-outs stay in their places and the page keeps going" {
  set_time_limit(120s)
  tab = open_with(plan_cut_at(five_cut_out_homes))
  tab.run_random_steps(40)
  shown = Region { outer: drawn_points(tab, ".outline"), holes: drawn_cut_outs(tab) }
  expect shown.has_holes_inside() and shown.has_holes_apart()
}

test "whatever is pressed, the curve stays whole and the page keeps going" {
  set_time_limit(120s)
  tab = open_tab("/")
  tab.run_random_steps(80)
  expect geometry.is_simple(drawn_points(tab, ".outline"))
}
