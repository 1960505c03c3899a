// Which handle is chosen, and which presses make a double click.
import test_tabs { BrowserTab, css, open_tab, wait }
import ../rules/plan { Plan }
import ../testing/plans { plan_through, plan_with_cut_out }
import ../testing/reading { handle_place, saved_plan, scores }
import ../testing/steps { first_visit, open_sized, open_with, point_at_middle, point_to }

with test_tabs

test "a click on a handle chooses it, and doesn't move it" {
  tab = open_tab("/")
  tab.click("Handle 3")
  expect tab.is_disabled("Undo") and tab.texts(css(".handle.chosen")) == ["3"]
}

test "a handle is no longer chosen once the panel is used" {
  tab = open_tab("/")
  tab.focus("Handle 1")
  expect tab.is_visible("Remove handle")
  tab.focus("Longest ride, in minutes")
  expect not tab.is_visible("Remove handle")
}

test "a click on a half-hidden handle chooses it, and a double click removes it" {
  plan = plan_through([(17_775, 4000), (18_225, 4000), (24_000, 20_000), (12_000, 20_000)])
  tab = open_sized(plan, 1400, 900)
  point_at_middle(tab, tab.bounding_box("Handle 1"))
  tab.pointer_down()
  expect tab.texts(css(".handle.chosen")) == ["1"]
  tab.pointer_up()
  expect tab.is_focused("Handle 1")
  wait(1s)
  point_at_middle(tab, tab.bounding_box("Handle 1"))
  tab.double_click(css(".app"))
  expect tab.count(css(".handle")) == 3 and handle_place(tab, 1) == plan.boundary.handles[1]
}

test "a double click on a plus adds a handle, and doesn't remove it again" {
  tab = open_tab("/")
  point_to(tab, Plan(1).boundary.middle_of(4))
  tab.double_click(css(".map"))
  expect tab.count(css(".handle")) == 17
}

fn middle_of(tab: BrowserTab, target: Str) -> (F64, F64) {
  box = tab.bounding_box(target)
  (box.x + box.width / 2.0, box.y + box.height / 2.0)
}

// A test's presses are never counted as second clicks, so this sends what a desktop then would.
fn end_as_double_click(tab: BrowserTab, handle: Str) { tab.fire_event(handle, "dblclick") }

// Clicks, and at once drags what's there 60 pixels right and 60 up. Returns where it was dropped.
fn click_and_drag(tab: BrowserTab, target: Str, handle: Str) -> (F64, F64) {
  (x, y) = middle_of(tab, target)
  tab.point_at(css(".app"), x, y)
  tab.pointer_down()
  tab.pointer_up()
  tab.pointer_down()
  wait(1s)
  tab.point_at(css(".app"), x + 60.0, y - 60.0)
  tab.pointer_up()
  end_as_double_click(tab, handle)
  (x + 60.0, y - 60.0)
}

test "a handle that's clicked and then dragged stays, and a double click still removes it" {
  tab = first_visit()
  _ = click_and_drag(tab, "Handle 3", "Handle 3")
  expect tab.count(css(".handle")) == 16 and scores(tab) == [147, 181, 558, 260]
  tab.click("Undo")
  expect saved_plan(tab) == Plan(1) and tab.is_disabled("Undo")
  tab.double_click("Handle 3")
  expect tab.count(css(".handle")) == 15 and scores(tab) == [126, 181, 558, 281]
}

test "a handle that's added by a click and then dragged stays where it's dropped" {
  tab = first_visit()
  (x, y) = click_and_drag(tab, "Add a handle after handle 3", "Handle 4")
  expect tab.count(css(".handle")) == 17
  now = middle_of(tab, "Handle 4")
  expect (now.0 - x).abs() < 1.0 and (now.1 - y).abs() < 1.0
}

type Press = click | slight_drag | long_drag | there_and_back | cancelled_click | cancelled_drag

fn press(tab: BrowserTab, target: Str, kind: Press) {
  (x, y) = middle_of(tab, target)
  tab.point_at(css(".app"), x, y)
  tab.pointer_down()
  if kind is not :click | :cancelled_click {
    tab.point_at(css(".app"), x + if kind == :slight_drag { 4.0 } else { 15.0 }, y)
  }

  if kind == :there_and_back { tab.point_at(css(".app"), x, y) }
  if kind is :cancelled_click | :cancelled_drag { tab.press("escape") }
  tab.pointer_up()
}

test "of any two presses in a row, only two clicks on a handle remove one" {
  set_time_limit(5m)
  (start, handle) = each(
    ("Handle 3", "Handle 3"),
    ("Handle 2 of cut-out 1", "Handle 2 of cut-out 1"),
    ("Add a handle after handle 3", "Handle 4"),
    ("Add a handle after handle 1 of cut-out 1", "Handle 2 of cut-out 1"),
  )
  plan = plan_with_cut_out(400.0, 6)
  tab = open_with(plan)
  for first in Press.all {
    // A + that's cancelled leaves no handle to press again.
    if start != handle and first is :cancelled_click | :cancelled_drag { continue }
    for second in Press.all {
      press(tab, start, first)
      press(tab, handle, second)
      (dropped, count) = (saved_plan(tab), tab.count(css(".handle")))
      end_as_double_click(tab, handle)
      if start == handle and (first, second) == (:click, :click) {
        expect tab.count(css(".handle")) == count - 1
      } else {
        expect saved_plan(tab) == dropped and tab.count(css(".handle")) == count
      }

      while tab.is_enabled("Undo") { tab.press("ctrl+z") }
      expect saved_plan(tab) == plan
    }
  }
}
