import json
import random
import test_tabs { BrowserTab, becomes_true, css, open_tab, wait }
import ../rules/plan { Plan }
import ../rules/shelf
import ../testing/judging { expect_homes_judged }
import ../testing/plans { plan_cut_at, starting_scores }
import ../testing/reading { chosen_places, drawn_cut_outs, handle_place, saved_plan, score, scores }
import ../testing/steps {
  choose_home, cut_out_at, download, fit_to_the_end, open_with, show_export,
}

with test_tabs

fn listed(tab: BrowserTab) -> List<Text> {
  tab.press_in("Town", "enter")
  tab.texts(css(".earlier-plans .grow"))
}

// The rows are numbered from 1, at the top.
fn reopen(tab: BrowserTab, row: Int) {
  tab.press_in("Town", "enter")
  tab.press_in(css(".earlier-plans li:nth-child({row}) button", text: "Reopen"), "enter")
}

test "a fitted plan can be reopened after New town in a second tab, and a reload" {
  set_time_limit(300s)
  first = open_tab("/")
  fit_to_the_end(first)
  show_export(first)
  file = download(first).text()
  second = open_tab("/")
  second.click("New town")
  second.close()
  wait(1s)
  new_town = first.texts(css(".town-name, .score dd"))
  expect listed(first) == ["Everbridge 19 slow, 25 missed"]

  first.reload()
  reopen(first, 1)
  expect first.texts(css(".score dd")) == ["19", "25", "714", "388"]
  show_export(first)
  expect download(first).text() == file
  expect listed(first) == ["Everbridge 19 slow, 25 missed"]
  first.click("Undo")
  expect first.texts(css(".town-name, .score dd")) == new_town and first.is_disabled("Undo")
}

// What the row of the plan that's open would say.
fn summary(tab: BrowserTab) -> Text {
  "{tab.texts(css(".town-name"))[0]} {score(tab, :late)} slow, {score(tab, :missed)} missed"
}

test "Reopen brings back every part of a plan" {
  tab = open_tab("/")
  tab.click("Close Cedar Bridge")
  tab.type("Longest ride, in minutes", "7")
  tab.click("Reach")
  tab.click("Town")
  tab.click("Add a kitchen")
  tab.click("Export")
  tab.type("Corner limit", "30")
  tab.press("tab")
  tab.click("Zone")
  tab.press_in("Handle 1", "up")
  (worked, words) = (saved_plan(tab), summary(tab))
  tab.click("Back to a circle")
  tab.type("Longest ride, in minutes", "4")
  tab.click("Open Cedar Bridge")
  tab.reload()
  circle_words = summary(tab)
  expect listed(tab) == [words]

  reopen(tab, 1)
  expect saved_plan(tab) == worked and listed(tab) == [circle_words, words]
  expect_homes_judged(tab, worked)
  expect handle_place(tab, 1).y == 2520 and tab.count(css(".kitchen")) == 3
  expect not tab.is_checked("Cedar Bridge is open")
  tab.click("Zone")
  expect tab.texts(css("output, .segmented [aria-pressed=true]")) == ["7 minutes", "Reach"]
  tab.click("Export")
  expect tab.value("Corner limit") == "30"
  reopen(tab, 1)
  expect saved_plan(tab)
    == Plan { ..worked, boundary: Plan(1).boundary, promise: 4, closed_bridges: [] }
}

test "cut-outs are put aside with their plan, and reopened in every tab" {
  set_time_limit(120s)
  tab = open_tab("/")
  cut_out_at(tab, "42 Mason Lane")
  cut_outs = drawn_cut_outs(tab)
  tab.click("Back to a circle")
  expect scores(tab) == starting_scores and tab.count(css(".cut-out")) == 0
  cut_out_at(tab, "35 Potter Lane")
  tab.click("New town")
  tab.reload()
  expect tab.count(css(".cut-out")) == 0
  expect listed(tab) == ["Everbridge 125 slow, 181 missed", "Everbridge 122 slow, 182 missed"]
  second = open_tab("/")
  reopen(tab, 2)
  wait(1s)
  for it in [tab, second] {
    expect drawn_cut_outs(it) == cut_outs and scores(it) == [122, 182, 557, 285]
  }
}

test "a listed plan whose text doesn't mention cut-outs reopens with none" {
  plan = Plan { ..Plan(2), closed_bridges: ["Cedar Bridge"] }
  text = list_text([plan]).replace(`"cut_outs":[],`, "")
  expect not text.contains("cut_outs")
  tab = open_with(plan_cut_at(["42 Mason Lane"]))
  tab.store(:local, "earlier_plans", text)
  tab.reload()
  reopen(tab, 1)
  expect saved_plan(tab) == plan and tab.count(css(".cut-out")) == 0
}

fn choose_places(tab: BrowserTab, places: Str) {
  tab.click("Export")
  tab.click(places)
}

test "the decimal places go along to a new town, and don't count as work" {
  tab = open_tab("/")
  choose_places(tab, "5")
  tab.click("New town")
  expect saved_plan(tab).seed != 1 and chosen_places(tab) == ["5"] and listed(tab) == []
}

test "plans that differ only in their decimal places are both listed, and reopen with their own" {
  set_time_limit(120s)
  tab = open_tab("/")
  choose_home(tab, "42 Mason Lane")
  for places in ["5", "6"] {
    tab.press_in("Cut out here", "enter")
    choose_places(tab, places)
    tab.click("Back to a circle")
  }

  expect listed(tab) == ["Everbridge 122 slow, 182 missed", "Everbridge 122 slow, 182 missed"]
  reopen(tab, 2)
  tab.click("Export")
  expect chosen_places(tab) == ["5"]
}

const empty_note = "plans that you’ve worked on will appear here"

test "looking through towns puts nothing aside" {
  tab = open_tab("/")
  tab.type("Longest ride, in minutes", "8")
  for _ in 0..12 { tab.click("New town") }
  expect listed(tab) == [] and tab.has_text(css("aside"), empty_note)
  tab.press_in("Handle 1", "up")
  tab.click("New town")
  expect listed(tab).size == 1 and not tab.has_text(css("aside"), empty_note)
}

// How many presses of Up each stored plan's first handle is from the circle.
fn stored_presses(tab: BrowserTab) -> List<Int> {
  stored = json.decode<shelf.Shelf>(tab.stored(:local, "earlier_plans") else "")
  stored.plans.map(plan => (2700 - plan.boundary.handles[0].y) / 180)
}

test "an eleventh plan pushes out the oldest, but never the one that's being reopened" {
  set_time_limit(120s)
  tab = open_tab("/")
  for presses in 1..=11 {
    tab.focus("Handle 1")
    for _ in 0..presses { tab.press("up") }
    tab.press_in("Back to a circle", "enter")
  }

  expect listed(tab).size == 10 and stored_presses(tab) == [11, 10, 9, 8, 7, 6, 5, 4, 3, 2]
  tab.press_in("Handle 1", "down")
  reopen(tab, 10)
  expect tab.is_focused(css(".earlier-plans li:nth-child(2) button"))
  expect handle_place(tab, 1).y == 2700 - 2 * 180
  expect listed(tab).size == 10 and stored_presses(tab) == [-1, 2, 11, 10, 9, 8, 7, 6, 5, 4]
}

test "a plan that's put aside twice is listed once" {
  tab = open_tab("/")
  tab.press_in("Handle 1", "up")
  for button in ["Back to a circle", "Undo", "Back to a circle"] { tab.click(button) }
  expect listed(tab).size == 1
}

fn has_warned_of_loss(tab: BrowserTab) -> Bool {
  tab.has_text(css("body"), "The old plan couldn’t be kept")
}

test "with the storage full, each button works, and says that the old plan couldn't be kept" {
  button = each("New town", "Back to a circle", "Reopen")
  tab = open_tab("/")
  tab.press_in("Handle 9", "shift+down")
  tab.click("Back to a circle")
  tab.press_in("Handle 1", "up")
  (rows, words) = (listed(tab), summary(tab))
  expect not has_warned_of_loss(tab)
  tab.set_storage_full(true)
  tab.press_in(button, "enter")
  wait(1m)
  expect handle_place(tab, 1).y == 2700 and has_warned_of_loss(tab) and listed(tab) == rows
  tab.press("ctrl+z")
  expect handle_place(tab, 1).y == 2520 and summary(tab) == words
}

test "the warning of a loss isn't hidden by the notice that saving has failed" {
  (width, height) = each((390, 800), (844, 390), (1400, 900))
  tab = open_tab("/")
  tab.resize(width, height)
  tab.press_in("Handle 1", "up")
  tab.set_storage_full(true)
  tab.click("New town")
  wait(1s)
  notice = tab.bounding_box(css("[role=alert]", showing: "couldn't be saved"))
  expect not tab.bounding_box(css(".toast", showing: "couldn’t be kept")).overlaps(notice)
}

test "with the storage full, an untouched plan is replaced with no warning of a loss" {
  tab = open_tab("/")
  tab.set_storage_full(true)
  tab.click("New town")
  expect not has_warned_of_loss(tab)
}

test "a tab that once couldn't store the list still shares it afterward" {
  (first, second) = (open_tab("/"), open_tab("/"))
  first.press_in("Handle 1", "up")
  first.set_storage_full(true)
  first.click("Back to a circle")
  first.set_storage_full(false)
  for tab in [second, first] {
    wait(1s)
    tab.press_in("Handle 1", "down")
    tab.press_in("Handle 9", "down")
    tab.click("New town")
  }

  wait(1s)
  expect listed(first).size == 2 and listed(first) == listed(second)
}

test "a tab that has missed another's saves loses neither its plan nor its list" {
  tab = open_tab("/")
  (earlier, current) = (
    Plan { ..Plan(2), kitchens: Plan(2).kitchens[..1] },
    Plan { ..Plan(3), kitchens: Plan(3).kitchens[..1] },
  )
  tab.store(:local, "earlier_plans", list_text([earlier]), is_heard: false)
  tab.store(:local, "plan", json.encode(current), is_heard: false)
  tab.click("New town")
  expect tab.stored(:local, "earlier_plans") == list_text([current, earlier])
}

fn list_text(plans: List<Plan>) -> Text { `{"plans":` + json.encode(plans) + "}" }

test "a list that can't be read is warned of and kept, and the plan opens as usual" {
  listed_plan = Plan(3)
  whole = list_text([listed_plan])
  text = each(
    whole,
    "",
    whole[..100],
    whole.replace(`"promise":5`, `"promise":99`),
    list_text([listed_plan, listed_plan]),
    list_text(List.filled_by(11, index => Plan { ..listed_plan, seed: index + 1 })),
  )
  current = Plan { ..Plan(2), promise: 7 }
  tab = open_with(current)
  tab.store(:local, "earlier_plans", text)
  tab.reload()
  wait(1m)
  expect tab.has_text(css("body"), "earlier plans couldn’t be read") == (text != whole)
  expect_homes_judged(tab, current)
  tab.press_in("Handle 1", "up")
  tab.click("Back to a circle")
  expect listed(tab).size == if text == whole { 2 } else { 1 }
  expect text == whole or tab.stored(:local, "earlier_plans.unread") == text
}

type Edit = nothing | handle | kitchen | bridge | promise | favor
type Button = new_town | circle | reopen_first | reopen_last
type Sequel = nothing | undo | undo_and_redo | reload | other_tab

fn make_edit(tab: BrowserTab, edit_made: Edit) {
  tab.press_in("Zone", "enter")
  match edit_made {
    :nothing => {}
    :handle => tab.press_in("Handle 1", "up")
    :kitchen => tab.press_in("Kitchen B", "left")
    :bridge => tab.press_in(css(":nth-child(1 of .pin) > .bridge"), "enter")
    :promise => tab.press_in("Longest ride, in minutes", "right")
    :favor => tab.press_in("Reach", "enter")
  }
}

// A session takes seconds, so there are a few long ones, and not the hundreds that parameters get.
test "the list has just the worked plans that were replaced, and each reopens exactly" {
  set_time_limit(120s)
  var rng = random.new(each(0..8))
  var tab = open_tab("/"), other = open_tab("/")
  tab.press_in("Handle 9", "down")

  // Each plan that should be listed, with the words of its row.
  var kept = List<(Plan, Text)>()
  for _ in 0..10 {
    make_edit(tab, Edit.all[rng.below(Edit.all.size)])
    button = Button.all[rng.below(Button.all.size)]
    (before, words) = (saved_plan(tab), summary(tab))
    match button {
      :new_town => tab.press_in("New town", "enter")
      :circle => tab.press_in("Back to a circle", "enter")
      :reopen_first | :reopen_last => {
        if kept.is_empty() { continue }
        row = if button == :reopen_first { 1 } else { kept.size }
        reopen(tab, row)
        kept.insert(0, kept.remove(row - 1))
        expect saved_plan(tab) == kept[0].0 and summary(tab) == kept[0].1
      }
    }

    start = Plan(before.seed)
    is_worked = (before.boundary, before.kitchens, before.closed_bridges)
      != (start.boundary, start.kitchens, start.closed_bridges)
    if is_worked and saved_plan(tab) != before {
      kept.retain(it => it.0 != before)
      kept.insert(0, (before, words))
    }

    wait(1s)
    match Sequel.all[rng.below(Sequel.all.size)] {
      :nothing => {}
      :undo => tab.press("ctrl+z")
      :undo_and_redo => {
        tab.press("ctrl+z")
        tab.press("ctrl+shift+z")
      }
      :reload => tab.reload()
      :other_tab => (tab, other) = (other, tab)
    }

    expect listed(tab) == kept.map(it => it.1)
  }
}
