import json
import test_tabs { BrowserTab, becomes_true, css, open_tab, wait }
import ../helpers { score }
import ../rules/plan { Plan }

with test_tabs

fn listed(tab: BrowserTab) -> List<Text> {
  tab.click("Town")
  tab.texts(css(".earlier-plans .grow"))
}

// The rows are numbered from 1, at the top.
fn reopen(tab: BrowserTab, row: Int) {
  tab.click("Town")
  tab.press_in(css(".earlier-plans li:nth-child({row}) button", text: "Reopen"), "enter")
}

fn exported_file(tab: BrowserTab) -> Text {
  tab.click("Export")
  wait(1s)
  tab.click("Download GeoJSON")
  (tab.downloads().last() else panic("nothing was downloaded")).text()
}

test "a fitted plan can be reopened after New town in a second tab, and a reload" {
  set_time_limit(120s)
  first = open_tab("/")
  first.click("Fit it for me")
  expect becomes_true(60s, () => first.is_visible("Fit it for me"))
  file = exported_file(first)
  second = open_tab("/")
  second.click("New town")
  second.close()
  wait(1s)
  new_town = first.texts(css(".town-name, .score dd"))
  expect listed(first) == ["Everbridge 39 slow, 25 missed"]

  first.reload()
  reopen(first, 1)
  expect first.texts(css(".score dd")) == ["39", "25", "714", "368"]
  expect exported_file(first) == file
  expect listed(first) == ["Everbridge 39 slow, 25 missed"]
  first.click("Undo")
  expect first.texts(css(".town-name, .score dd")) == new_town and first.is_disabled("Undo")
}

fn saved_plan(tab: BrowserTab) -> Plan {
  json.decode<Plan>(tab.stored(:local, "plan") else return Plan(1))
}

// What the row of the plan that's open would say.
fn summary(tab: BrowserTab) -> Text {
  "{tab.texts(css(".town-name"))[0]} {score(tab, :late)} slow, {score(tab, :missed)} missed"
}

type Edit = nothing | handle | kitchen | bridge | promise | favor
type Button = new_town | circle | reopen_first | reopen_last
type Sequel = nothing | undo | undo_and_redo | reload | other_tab
data Round { edit_made: Edit, button: Button, sequel: Sequel }

fn make_edit(tab: BrowserTab, edit_made: Edit) {
  tab.click("Zone")
  match edit_made {
    :nothing => {}
    :handle => tab.press_in("Handle 1", "up")
    :kitchen => tab.press_in("Kitchen B", "left")
    :bridge => tab.press_in(css(".pin:first-of-type .bridge"), "enter")
    :promise => tab.press_in("Longest ride, in minutes", "right")
    :favor => tab.click("Reach")
  }
}

test "the list has just the worked plans that were replaced, and each reopens exactly" (
  rounds: [Round; 5],
) {
  set_time_limit(120s)
  var tab = open_tab("/"), other = open_tab("/")
  tab.press_in("Handle 9", "down")

  // Each plan that should be listed, with the words of its row.
  var kept = List<(Plan, Text)>()
  for round in rounds {
    make_edit(tab, round.edit_made)
    (before, words) = (saved_plan(tab), summary(tab))
    match round.button {
      :new_town => tab.click("New town")
      :circle => tab.click("Back to a circle")
      :reopen_first | :reopen_last => {
        if kept.is_empty() { continue }
        row = if round.button == :reopen_first { 1 } else { kept.size }
        reopen(tab, row)
        kept.insert(0, kept.remove(row - 1))
        expect saved_plan(tab) == kept[0].0 and summary(tab) == kept[0].1
      }
    }

    start = Plan(before.seed)
    is_worked = (before.boundary, before.kitchens, before.closed_bridges)
      != (start.boundary, start.kitchens, start.closed_bridges)
    if is_worked and saved_plan(tab) != before {
      kept.retain(it => it.0 != before)
      kept.insert(0, (before, words))
    }

    wait(1s)
    match round.sequel {
      :nothing => {}
      :undo => tab.press("ctrl+z")
      :undo_and_redo => {
        tab.press("ctrl+z")
        tab.press("ctrl+shift+z")
      }
      :reload => tab.reload()
      :other_tab => (tab, other) = (other, tab)
    }

    expect listed(tab) == kept.map(it => it.1)
  }
}
