import test_tabs { BrowserTab, becomes_true, css, open_tab, wait }
import ../helpers { drawn_points, saved_plan, scores, slide }
import ../rules/plan { Plan }

with test_tabs

const still_fitting = "The zone is still being fitted."
const cut_short = "The fit stopped before it was done."

fn says_fitted(tab: BrowserTab) -> Bool { tab.count(css(".toast"), showing: "Fitted in") > 0 }

// It's a move or two in.
fn start_fit(tab: BrowserTab) {
  wait(1s)
  tab.press_in("Fit it for me", "enter")
  wait(150ms)
}

fn choose_export_settings(tab: BrowserTab) {
  tab.click("5")
  slide(tab, "Corner limit", 40)
  tab.pointer_up()
}

fn exported_file(tab: BrowserTab) -> List<u8> {
  wait(1s)
  tab.press_in("Download GeoJSON", "enter")
  tab.downloads().last()?.body else panic("nothing was downloaded")
}

test "the export's settings can be changed during a fit, which ends where it would have" {
  set_time_limit(240s)
  tab = open_tab("/")
  start_fit(tab)
  tab.click("Export")
  choose_export_settings(tab)
  is_noted = tab.is_visible(still_fitting)
  _ = becomes_true(10s, () => says_fitted(tab))
  expect scores(tab) == [19, 25, 714, 388]
  expect is_noted and not tab.is_visible(still_fitting) and not tab.is_visible(cut_short)

  afterward = helpers.open_with(Plan(1).with_zone(saved_plan(tab).zone()), browser: "other")
  afterward.click("Export")
  choose_export_settings(afterward)
  file = exported_file(afterward)
  expect exported_file(tab) == file

  // Each setting is a step of its own.
  var step_count = 0, setting_count = 0
  while tab.is_enabled("Undo") {
    after = saved_plan(tab)
    tab.press("ctrl+z")
    step_count += 1
    if saved_plan(tab).zone() == after.zone() { setting_count += 1 }
  }

  expect setting_count == 2 and step_count <= 5
  expect saved_plan(tab) == Plan(1) and scores(tab) == [129, 181, 558, 278]

  for _ in 0..step_count { tab.press("ctrl+shift+z") }
  tab.reload()
  tab.click("Export")
  expect tab.value("Corner limit") == "40" and tab.attribute("5", "aria-pressed") == "true"
  expect exported_file(tab) == file
}

test "closing a bridge stops a fit, and the page says so" {
  tab = open_tab("/")
  start_fit(tab)
  tab.click("Close Cedar Bridge")
  stopped_at = drawn_points(tab, ".outline")
  wait(2s)
  expect tab.is_visible(cut_short) and not says_fitted(tab)
  expect drawn_points(tab, ".outline") == stopped_at and tab.count("Open Cedar Bridge") == 1
}
