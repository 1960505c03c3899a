// Fit it for me: what it comes to, what it outlasts and what stops it.
import json
import test_tabs { BrowserTab, becomes_true, css, open_tab, wait }
import ../rules/curve { Curve }
import ../rules/geometry { Point }
import ../rules/plan { Plan }
import ../rules/survey { Verdict }
import ../testing/judging { expect_homes_judged, expect_tabs_agree }
import ../testing/plans { starting_scores }
import ../testing/reading { drawn_cut_outs, drawn_points, handle_place, saved_plan, score, scores }
import ../testing/steps { download, fit_to_the_end, open_with, pull, show_export, slide }

with test_tabs

const still_fitting = "The zone is still being fitted."
const cut_short = "The fit stopped before it was done."

fn says_fitted(tab: BrowserTab) -> Bool { tab.count(css(".toast"), showing: "Fitted in") > 0 }

test "fitting mends most mistakes, and is undone in one step" {
  set_time_limit(120s)
  tab = open_tab("/")
  wait(1s)
  before = drawn_points(tab, ".outline")
  mistakes = score(tab, :late) + score(tab, :missed)
  fit_to_the_end(tab)
  expect score(tab, :late) + score(tab, :missed) < mistakes / 3 and tab.is_disabled("Fit it for me")
  expect score(tab, :late) + score(tab, :missed) <= 50 and not drawn_cut_outs(tab).is_empty()
  expect_homes_judged(tab, Plan(1))
  tab.click("Undo")
  expect drawn_points(tab, ".outline") == before and tab.is_disabled("Undo")
  expect drawn_cut_outs(tab).is_empty()
}

test "a fit leans the way that's favored" {
  set_time_limit(120s)
  (choice, rare, common) =
    each(("Punctuality", Verdict.late, Verdict.missed), ("Reach", Verdict.missed, Verdict.late))
  tab = open_tab("/")
  wait(1s)
  tab.click(choice)
  fit_to_the_end(tab)
  expect 2 * score(tab, rare) < score(tab, common)
}

// It's a move or two in.
fn start_fit(tab: BrowserTab) {
  wait(1s)
  tab.press_in("Fit it for me", "enter")
  wait(150ms)
}

fn choose_export_settings(tab: BrowserTab) {
  tab.click("5")
  slide(tab, "Corner limit", 40)
  tab.pointer_up()
}

test "the export's settings can be changed during a fit, which ends where it would have" {
  set_time_limit(5m)
  tab = open_tab("/")
  start_fit(tab)
  tab.click("Export")
  choose_export_settings(tab)
  is_noted = tab.is_visible(still_fitting)
  _ = becomes_true(10s, () => says_fitted(tab))
  expect scores(tab) == [19, 25, 714, 388]
  expect is_noted and not tab.is_visible(still_fitting) and not tab.is_visible(cut_short)

  afterward = open_with(Plan(1).with_zone(saved_plan(tab).zone()), browser: "other")
  afterward.click("Export")
  choose_export_settings(afterward)
  wait(1s)
  file = download(afterward).body
  expect download(tab).body == file

  // Each setting is a step of its own.
  tab.click("Zone")
  var step_count = 0, setting_count = 0
  while tab.is_enabled("Undo") {
    after = saved_plan(tab)
    tab.press("ctrl+z")
    step_count += 1
    if saved_plan(tab).zone() == after.zone() { setting_count += 1 }
  }

  expect setting_count == 2 and step_count <= 5
  expect saved_plan(tab) == Plan(1) and scores(tab) == starting_scores

  for _ in 0..step_count { tab.press("ctrl+shift+z") }
  tab.reload()
  show_export(tab)
  expect tab.value("Corner limit") == "40" and tab.attribute("5", "aria-pressed") == "true"
  expect download(tab).body == file
}

type Interlude =
  | places
  | limit_by_key
  | limit_dragged
  | limit_held
  | limit_cancelled
  | places_in_other_tab
  | looking_round
  | promise
  | favor
  | bridge
  | kitchen
  | handle_by_key
  | handle_clicked
  | handle_dragged
  | undo
  | circle
  | new_town
  | edit_in_other_tab
  | reload

// Returns the corner limit and the decimal places that it should leave, if a fit should outlast it.
fn act_out(tab: BrowserTab, interlude: Interlude) -> (Int, Int)? {
  match interlude {
    :places | :limit_by_key | :limit_dragged | :limit_held | :limit_cancelled => tab.click("Export")
    else => {}
  }

  match interlude {
    :places => {
      tab.click("4")
      return (16, 4)
    }
    :limit_by_key => {
      tab.press_in("Corner limit", "right")
      return (17, 6)
    }
    :limit_dragged | :limit_held | :limit_cancelled => {
      slide(tab, "Corner limit", 40)
      if interlude != :limit_dragged {
        wait(if interlude == :limit_held { 2s } else { 150ms })
      }

      if interlude == :limit_cancelled { tab.press("escape") }
      tab.pointer_up()
      return (if interlude == :limit_cancelled { 16 } else { 40 }, 6)
    }
    :places_in_other_tab => {
      tab.store(:local, "plan", json.encode(Plan { ..saved_plan(tab), decimal_places: 5 }))
      return (16, 5)
    }
    :looking_round => {
      tab.click("Homes")
      tab.click(tab.texts(css(".address"))[0])
      tab.press("escape")
      return (16, 6)
    }
    :promise => tab.press_in("Longest ride, in minutes", "right")
    :favor => tab.click("Reach")
    :bridge => {
      tab.click("Close Cedar Bridge")
      expect saved_plan(tab).closed_bridges == ["Cedar Bridge"]
    }
    :kitchen => tab.press_in("Kitchen A", "up")
    :handle_by_key => tab.press_in("Handle 1", "down")
    :handle_clicked => tab.click("Handle 1")
    :handle_dragged => {
      before = handle_place(tab, 1)
      pull(tab, "Handle 1", before.moved(100.0, -1.5))
      tab.pointer_up()
      expect handle_place(tab, 1) != before
    }
    :undo => tab.click("Undo")
    :circle => tab.click("Back to a circle")
    :new_town => tab.click("New town")
    :edit_in_other_tab => {
      // She's away for longer than a toast lasts.
      tab.hide()
      tab.store(:local, "plan", json.encode(Plan(1)))
      wait(1m)
      tab.show()
    }
    :reload => tab.reload()
  }

  none
}

// Its fit takes seven moves, which are quick to find.
fn small_plan() -> Plan {
  kitchen = Plan(1).kitchens[0]
  boundary = Curve.circle(kitchen, 250.0, 3) else panic("it fits")
  Plan { ..Plan(1), boundary, kitchens: [kitchen], promise: 2 }
}

fn fitted_alone(plan: Plan) -> Plan {
  tab = open_with(plan, browser: "other")
  start_fit(tab)
  expect becomes_true(3s, () => says_fitted(tab))
  saved_plan(tab)
}

test "whatever happens during a fit, it runs to its end or the page says that it stopped" {
  set_time_limit(5m)
  interlude = each(Interlude.all)
  tab = open_with(small_plan())
  start_fit(tab)
  expect tab.is_visible("Stop fitting")
  settings = act_out(tab, interlude)
  left = (saved_plan(tab), drawn_points(tab, ".outline"))
  expect becomes_true(3s, () => says_fitted(tab) or tab.is_visible(cut_short))
  expect says_fitted(tab) == (settings is not none)
    and says_fitted(tab) != tab.is_visible(cut_short)
  plan = saved_plan(tab)
  if settings is some((limit, places)) {
    expect plan
      == Plan { ..fitted_alone(small_plan()), corner_limit: limit, decimal_places: places }
  } else {
    // It makes no more moves, and can be started again.
    wait(2s)
    expect (saved_plan(tab), drawn_points(tab, ".outline")) == left
    expect tab.is_enabled("Fit it for me") and not says_fitted(tab)
  }

  // Either way it's over, and isn't spoken of again.
  wait(1s)
  tab.reload()
  wait(1s)
  expect saved_plan(tab) == plan and not tab.is_visible(cut_short)
}

test "a fit that's stopped by its button makes no more moves, and needs no warning" {
  tab = open_tab("/")
  start_fit(tab)
  tab.click("Stop fitting")
  stopped_at = drawn_points(tab, ".outline")
  wait(2s)
  expect drawn_points(tab, ".outline") == stopped_at and tab.is_enabled("Fit it for me")
  show_export(tab)
  expect tab.count(css(".toast")) == 0 and not tab.is_visible(still_fitting)
  tab.reload()
  wait(1s)
  expect tab.count(css(".toast")) == 0
}

test "a fit that's stopped and begun again makes two steps to undo" {
  tab = open_tab("/")
  wait(1s)
  var outlines = List<List<Point>>()
  for _ in 0..2 {
    outlines.push(drawn_points(tab, ".outline"))
    tab.press_in("Fit it for me", "enter")
    wait(150ms)
    tab.press_in("Stop fitting", "enter")
    wait(1s)
  }

  for outline in reverse outlines {
    tab.press("ctrl+z")
    expect drawn_points(tab, ".outline") == outline
  }
}

test "a fit stops when a second tab changes the plan, and doesn't overwrite the change" {
  (first, second) = (open_tab("/"), open_tab("/"))
  first.click("Fit it for me")
  wait(150ms)
  expect first.is_visible("Stop fitting")
  second.click("New town")
  wait(2s)
  plan = expect_tabs_agree(first, second)
  expect plan.seed != 1 and plan == Plan(plan.seed) and first.is_visible("Fit it for me")
}
