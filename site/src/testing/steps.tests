// Ways to work the page.
import json
import test_tabs {
  BoundingBox, BrowserTab, TestFile, becomes_true, css, open_blank_tab, open_tab, wait,
}
import ../rules/geometry { Point }
import ../rules/plan { Plan }

// Opens the page with nothing stored, in a window of 1400 by 900.
pub fn first_visit() -> BrowserTab {
  tab = open_tab("/")
  tab.resize(1400, 900)
  tab
}

// Opens the page as if this plan had been saved on an earlier visit.
pub fn open_with(plan: Plan, browser: Str = "tab", has_touch_screen: Bool = false) -> BrowserTab {
  tab = open_blank_tab(browser)
  if has_touch_screen { tab.add_touch_screen() }
  tab.store(:local, "plan", json.encode(plan))
  tab.visit("/")
  tab
}

// It has a touch screen if it's the size of a phone, which makes the top bar's buttons larger.
pub fn open_sized(plan: Plan, width: Int, height: Int) -> BrowserTab {
  tab = open_with(plan, has_touch_screen: min(width, height) < 500)
  tab.resize(width, height)
  tab
}

pub fn point_at_middle(tab: BrowserTab, box: BoundingBox, right: F64 = 0.0, down: F64 = 0.0) {
  tab.point_at(css(".app"), box.x + box.width / 2.0 + right, box.y + box.height / 2.0 + down)
}

// Moves the pointer to a point of the map, however that's zoomed.
pub fn point_to(tab: BrowserTab, point: Point) {
  sheet = tab.bounding_box(css(".sheet"))
  frame = tab.bounding_box(css(".map"))
  x = sheet.x - frame.x + F64(point.x) / 36_000.0 * sheet.width
  y = sheet.y - frame.y + F64(point.y) / 27_000.0 * sheet.height
  tab.point_at(css(".map"), x, y)
}

pub fn click_at(tab: BrowserTab, point: Point) {
  point_to(tab, point)
  tab.pointer_down()
  tab.pointer_up()
}

// Takes hold of a piece and moves it, without letting go.
pub fn pull(tab: BrowserTab, piece: Str, to: Point) {
  tab.hover(piece)
  tab.pointer_down()
  point_to(tab, to)
}

// Moves the pointer to where a slider's thumb stands for this value, or a little to the right.
pub fn point_along(tab: BrowserTab, slider: Str, value: Int, right: F64 = 0.0) {
  low = tab.attribute(slider, "min")?.to_float() else panic("a slider has a least value")
  high = tab.attribute(slider, "max")?.to_float() else panic("a slider has a greatest value")
  (box, thumb) = (tab.bounding_box(slider), 16.0)
  x = thumb / 2.0 + (box.width - thumb) * (F64(value) - low) / (high - low)
  tab.point_at(slider, x + right, box.height / 2.0)
}

// Takes hold of a slider's thumb and moves it, without letting go.
pub fn slide(tab: BrowserTab, slider: Str, to: Int) {
  point_along(tab, slider, tab.value(slider).to_int() else panic("a slider has a number"))
  tab.pointer_down()
  point_along(tab, slider, to)
}

// Pins a home's ride by way of the list of every home, with the keys alone.
pub fn choose_from_list(tab: BrowserTab, address: Str) {
  tab.press_in("Homes", "enter")
  tab.press_in("List every home", "space")
  tab.type("Search for an address", address)
  wait(1s)
  tab.press_in(address, "enter")
}

// Does that, and goes back to the Zone tab.
pub fn choose_home(tab: BrowserTab, address: Str) {
  choose_from_list(tab, address)
  tab.press_in("Zone", "enter")
}

pub fn cut_out_at(tab: BrowserTab, address: Str) {
  choose_home(tab, address)
  tab.press_in("Cut out here", "enter")
}

pub fn fit_to_the_end(tab: BrowserTab) {
  tab.click("Fit it for me")
  expect becomes_true(60s, () => tab.is_visible("Fit it for me"))
}

// Opens the Export tab, and waits for its polygon.
pub fn show_export(tab: BrowserTab) {
  tab.click("Export")
  wait(1s)
}

pub fn download(tab: BrowserTab) -> TestFile {
  earlier_count = tab.downloads().size
  tab.click("Download GeoJSON")
  tab.downloads().get(earlier_count) else panic("nothing was downloaded")
}
