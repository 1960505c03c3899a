import json
import test_tabs { BrowserTab, becomes_true, css, open_tab, wait }
import ../rules/boundary { Boundary }
import ../rules/plan { Plan }
import ../testing/reading { drawn_points, saved_plan, scores }
import ../testing/steps { download, open_with, show_export, slide }

with test_tabs

const still_fitting = "The zone is still being fitted."
const cut_short = "The fit stopped before it was done."

fn says_fitted(tab: BrowserTab) -> Bool { tab.count(css(".toast"), showing: "Fitted in") > 0 }

// It's a move or two in.
fn start_fit(tab: BrowserTab) {
  wait(1s)
  tab.press_in("Fit it for me", "enter")
  wait(150ms)
}

fn choose_export_settings(tab: BrowserTab) {
  tab.click("5")
  slide(tab, "Corner limit", 40)
  tab.pointer_up()
}

test "the export's settings can be changed during a fit, which ends where it would have" {
  set_time_limit(5m)
  tab = open_tab("/")
  start_fit(tab)
  tab.click("Export")
  choose_export_settings(tab)
  is_noted = tab.is_visible(still_fitting)
  _ = becomes_true(10s, () => says_fitted(tab))
  expect scores(tab) == [19, 25, 714, 388]
  expect is_noted and not tab.is_visible(still_fitting) and not tab.is_visible(cut_short)

  afterward = open_with(Plan(1).with_zone(saved_plan(tab).zone()), browser: "other")
  afterward.click("Export")
  choose_export_settings(afterward)
  wait(1s)
  file = download(afterward).body
  expect download(tab).body == file

  // Each setting is a step of its own.
  tab.click("Zone")
  var step_count = 0, setting_count = 0
  while tab.is_enabled("Undo") {
    after = saved_plan(tab)
    tab.press("ctrl+z")
    step_count += 1
    if saved_plan(tab).zone() == after.zone() { setting_count += 1 }
  }

  expect setting_count == 2 and step_count <= 5
  expect saved_plan(tab) == Plan(1) and scores(tab) == [129, 181, 558, 278]

  for _ in 0..step_count { tab.press("ctrl+shift+z") }
  tab.reload()
  show_export(tab)
  expect tab.value("Corner limit") == "40" and tab.attribute("5", "aria-pressed") == "true"
  expect download(tab).body == file
}

test "closing a bridge stops a fit, and the page says so" {
  tab = open_tab("/")
  start_fit(tab)
  tab.click("Close Cedar Bridge")
  stopped_at = drawn_points(tab, ".outline")
  wait(2s)
  expect tab.is_visible(cut_short) and not says_fitted(tab)
  expect drawn_points(tab, ".outline") == stopped_at and tab.count("Open Cedar Bridge") == 1
}

type Interlude =
  | places
  | limit_by_key
  | limit_dragged
  | limit_held
  | limit_cancelled
  | places_in_other_tab
  | looking_round
  | promise
  | favor
  | bridge
  | kitchen
  | handle_by_key
  | handle_clicked
  | undo
  | circle
  | new_town
  | edit_in_other_tab
  | reload

// Returns the corner limit and the decimal places that it should leave, if a fit should outlast it.
fn act_out(tab: BrowserTab, interlude: Interlude) -> (Int, Int)? {
  match interlude {
    :places | :limit_by_key | :limit_dragged | :limit_held | :limit_cancelled => tab.click("Export")
    else => {}
  }

  match interlude {
    :places => {
      tab.click("4")
      return (16, 4)
    }
    :limit_by_key => {
      tab.press_in("Corner limit", "right")
      return (17, 6)
    }
    :limit_dragged | :limit_held | :limit_cancelled => {
      slide(tab, "Corner limit", 40)
      if interlude != :limit_dragged {
        wait(if interlude == :limit_held { 2s } else { 150ms })
      }

      if interlude == :limit_cancelled { tab.press("escape") }
      tab.pointer_up()
      return (if interlude == :limit_cancelled { 16 } else { 40 }, 6)
    }
    :places_in_other_tab => {
      tab.store(:local, "plan", json.encode(Plan { ..saved_plan(tab), decimal_places: 5 }))
      return (16, 5)
    }
    :looking_round => {
      tab.click("Homes")
      tab.click(tab.texts(css(".address"))[0])
      tab.press("escape")
      return (16, 6)
    }
    :promise => tab.press_in("Longest ride, in minutes", "right")
    :favor => tab.click("Reach")
    :bridge => tab.click("Close Cedar Bridge")
    :kitchen => tab.press_in("Kitchen A", "up")
    :handle_by_key => tab.press_in("Handle 1", "down")
    :handle_clicked => tab.click("Handle 1")
    :undo => tab.click("Undo")
    :circle => tab.click("Back to a circle")
    :new_town => tab.click("New town")
    :edit_in_other_tab => {
      // She's away for longer than a toast lasts.
      tab.hide()
      tab.store(:local, "plan", json.encode(Plan(1)))
      wait(1m)
      tab.show()
    }
    :reload => tab.reload()
  }

  none
}

// Its fit takes seven moves, which are quick to find.
fn small_plan() -> Plan {
  kitchen = Plan(1).kitchens[0]
  boundary = Boundary.circle(kitchen, 250.0, 3) else panic("it fits")
  Plan { ..Plan(1), boundary, kitchens: [kitchen], promise: 2 }
}

fn fitted_alone(plan: Plan) -> Plan {
  tab = open_with(plan, browser: "other")
  start_fit(tab)
  expect becomes_true(3s, () => says_fitted(tab))
  saved_plan(tab)
}

test "whatever happens during a fit, it runs to its end or the page says that it stopped" {
  set_time_limit(5m)
  interlude = each(Interlude.all)
  tab = open_with(small_plan())
  start_fit(tab)
  expect tab.is_visible("Stop fitting")
  settings = act_out(tab, interlude)
  expect becomes_true(3s, () => says_fitted(tab) or tab.is_visible(cut_short))
  expect says_fitted(tab) == (settings is not none)
    and says_fitted(tab) != tab.is_visible(cut_short)
  plan = saved_plan(tab)
  if settings is some((limit, places)) {
    expect plan
      == Plan { ..fitted_alone(small_plan()), corner_limit: limit, decimal_places: places }
  }

  // Either way it's over, and isn't spoken of again.
  wait(1s)
  tab.reload()
  wait(1s)
  expect saved_plan(tab) == plan and not tab.is_visible(cut_short)
}

test "a fit that's stopped by its button needs no warning, and leaves no notice" {
  tab = open_tab("/")
  start_fit(tab)
  tab.click("Stop fitting")
  show_export(tab)
  expect tab.count(css(".toast")) == 0 and not tab.is_visible(still_fitting)
  tab.reload()
  wait(1s)
  expect tab.count(css(".toast")) == 0
}
