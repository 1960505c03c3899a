// Saving the plan, following other tabs, and opening what people's browsers hold already.
import codec
import json
import sha256
import test_tabs { css, open_blank_tab, open_tab, wait }
import ../rules/plan { Plan }
import ../testing/judging { expect_homes_judged }
import ../testing/reading { chosen_places, drawn_points, saved_plan }
import ../testing/steps { download, show_export }

with test_tabs

test "the plan is still there after a reload, and so is an undo" {
  tab = open_tab("/")
  tab.press_in("Handle 1", "shift+down")
  tab.type("Longest ride, in minutes", "7")
  tab.click("Close Cedar Bridge")
  tab.click("Close Fisher Bridge")
  tab.click("Undo")
  outline = drawn_points(tab, ".outline")
  tab.reload()
  expect drawn_points(tab, ".outline") == outline and outline != Plan(1).boundary.outline
  expect_homes_judged(tab, Plan { ..Plan(1), promise: 7, closed_bridges: ["Cedar Bridge"] })
}

test "a saved plan that's damaged gives way to the first town" {
  damage = each(
    (`"promise":5`, `"promise":0`),
    (`"boundary":[`, `"boundary":[{"x":18000,"y":27000},`),
    ("}", ""),
  )
  tab = open_blank_tab()
  tab.store(:local, "plan", json.encode(Plan(2)).replace(damage.0, damage.1))
  tab.visit("/")
  expect_homes_judged(tab, Plan(1))
}

const unreadable_warning = "The saved plan couldn’t be read, so this is a new one."

test "the manager is told when her saved plan can't be read" {
  tab = open_blank_tab()
  tab.store(:local, "plan", json.encode(Plan(2))[..100])
  tab.visit("/")
  wait(1m)
  expect tab.is_visible(unreadable_warning)
}

test "what's saved is either shown, or warned of and kept, whenever it arrives" {
  whole = json.encode(Plan(2))
  text = each(whole, "", "[]", whole[..100], whole.replace(`"promise":5`, `"promise":99`))
  is_open_already = each(false, true)
  tab = open_blank_tab()
  if is_open_already { tab.visit("/") }
  tab.store(:local, "plan", text)
  if not is_open_already { tab.visit("/") }
  wait(1m)
  expect tab.is_visible(unreadable_warning) == (text != whole)
  expect_homes_judged(tab, Plan(if text == whole { 2 } else { 1 }))
  tab.click("Reach")
  expect text == whole or tab.stored(:local, "plan.unread") == text
}

test "a second tab's change is followed, and can't be undone from the first" {
  (first, second) = (open_tab("/"), open_tab("/"))
  first.click("Close Cedar Bridge")
  wait(1s)
  second.press_in("Handle 16", "delete")
  wait(1s)
  expect first.count(css(".handle")) == 15 and first.is_disabled("Undo")
  expect_homes_judged(first, Plan { ..Plan(1), closed_bridges: ["Cedar Bridge"] })
}

// A saved plan names its town by seed, so a change to these figures moves the streets under it.
test "a stored plan's seed always gives the same streets, and so the same verdicts" {
  tab = open_blank_tab()
  tab.store(
    :local,
    "plan",
    `{"seed":47,"boundary":[{"x":18000,"y":4500},{"x":27000,"y":13500},{"x":18000,"y":22500},`
      + `{"x":9000,"y":13500}],"kitchens":[{"x":13170,"y":11220},{"x":23419,"y":16862}],`
      + `"closed_bridges":["Cedar Bridge"],"promise":7,"priority":"reach","corner_limit":9}`,
  )
  tab.visit("/")
  expect_homes_judged(tab, saved_plan(tab))
  expect tab.texts(css(".town-name, .score dd")) == ["Penbridge", "0", "692", "443", "72"]
}

// Browsers hold texts like these, with no `decimal_places`. The digests guard the file that each
// plan exports, byte for byte, since an ordering system may have been given it already.
test "a plan and a list that were stored without decimal places open with six" {
  set_time_limit(120s)
  later_handles = `{"x":22133,"y":3522},{"x":25637,"y":5863},{"x":27978,"y":9367},`
    + `{"x":28800,"y":13500},{"x":27978,"y":17633},{"x":25637,"y":21137},{"x":22133,"y":23478},`
    + `{"x":18000,"y":24300},{"x":13867,"y":23478},{"x":10363,"y":21137},{"x":8022,"y":17633},`
    + `{"x":7200,"y":13500},{"x":8022,"y":9367},{"x":10363,"y":5863},{"x":13867,"y":3522}],`
  cut_outs = `"cut_outs":[[{"x":24745,"y":10325},{"x":25446,"y":10730},{"x":25446,"y":11540},`
    + `{"x":24745,"y":11945},{"x":24044,"y":11540},{"x":24044,"y":10730}]],`
  rest = `"kitchens":[{"x":14641,"y":11573},{"x":23982,"y":18076}],"closed_bridges":[],`
    + `"promise":5,"priority":"balance","corner_limit":16}`
  plan = `{"seed":1,"boundary":[{"x":18000,"y":2700},` + later_handles + cut_outs + rest
  earlier = `{"seed":1,"boundary":[{"x":18000,"y":2520},` + later_handles + `"cut_outs":[],` + rest
  tab = open_blank_tab()
  tab.store(:local, "plan", plan)
  tab.store(:local, "earlier_plans", `{"plans":[` + earlier + "]}")
  tab.visit("/")
  for digest in ["f5c289e5d20d9922", "52e979717c18f9b9"] {
    show_export(tab)
    expect chosen_places(tab) == ["6"] and tab.count(css(".toast")) == 0
    expect codec.hex(sha256.sha256(download(tab).text())).starts_with(digest)
    tab.click("Town")
    tab.click(css(".earlier-plans li:last-child button"))
  }
}
