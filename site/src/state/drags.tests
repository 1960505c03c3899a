// How a drag ends, on the map or of a slider. It's either finished, as one step to undo, or it's
// cancelled and changes nothing.
import json
import test_tabs { BrowserTab, css, open_tab, wait }
import ../rules/geometry { Point }
import ../rules/plan { Plan }
import ../testing/judging { expect_tabs_agree }
import ../testing/plans { five_cut_out_homes, plan_cut_at, starting_scores }
import ../testing/reading { drawn_cut_outs, drawn_points, handle_place, saved_plan, scores }
import ../testing/steps {
  first_visit, open_with, point_along, point_at_middle, point_to, pull, slide,
}

with test_tabs

// The two places to press are in pixels from the control's top left corner. A slider's thumb is at
// `middle`, and jumps to a press at `off_middle`.
data Control { panel: Text, name: Text, middle: (F64, F64), off_middle: (F64, F64) }

const longest_ride = "Longest ride, in minutes"

const controls: List<Control> = [
  Control { panel: "Zone", name: longest_ride, middle: (73.0, 8.0), off_middle: (200.0, 8.0) },
  Control { panel: "Export", name: "Corner limit", middle: (66.0, 8.0), off_middle: (200.0, 8.0) },
  Control { panel: "Zone", name: "Handle 1", middle: (12.0, 12.0), off_middle: (12.0, 8.0) },
  Control { panel: "Zone", name: "Kitchen A", middle: (12.0, 12.0), off_middle: (12.0, 8.0) },
]

// `value` is empty unless the control is a slider.
data Shown { figures: List<Text>, boundary: List<Point>, value: Text }

fn shown(tab: BrowserTab, control: Control) -> Shown {
  is_slider = tab.attribute(control.name, "type") == "range"
  Shown {
    figures: tab.texts(css(".score dd, output")),
    boundary: drawn_points(tab, ".outline"),
    value: if is_slider { tab.value(control.name) } else { "" },
  }
}

fn shown_in_its_panel(tab: BrowserTab, control: Control) -> Shown {
  tab.press_in(control.panel, "enter")
  shown(tab, control)
}

type Ending = lifted | interrupted | undone | other_panel

test "however a drag ends, it's either saved or taken back, and nothing else is" {
  set_time_limit(120s)
  control = each(controls)
  (x, y) = control.off_middle
  tab = open_with(Plan(1), has_touch_screen: true)
  for ending in Ending.all {
    // An earlier step is there for a stray Undo to take.
    tab.press_in("Kitchen B", "up")
    before = shown_in_its_panel(tab, control)
    tab.finger_down(control.name, x, y)
    tab.finger_move(control.name, x + if ending == :lifted { 70.0 } else { -70.0 }, y)
    match ending {
      :lifted => {}
      :interrupted => tab.cancel_touch()
      :undone => tab.press("ctrl+z")
      :other_panel => tab.press_in("Town", "enter")
    }

    if ending != :interrupted { tab.finger_up() }
    after = shown_in_its_panel(tab, control)
    expect (after == before) == (ending != :lifted)
    tab.reload()
    expect shown_in_its_panel(tab, control) == after
  }
}

// A mouse or a finger, which moves along a level line from where it first presses.
data Pointer { tab: BrowserTab, is_finger: Bool, x: F64, y: F64 }

fn Pointer.press(self) {
  if @is_finger { return @tab.finger_down(css(".app"), @x, @y) }
  @move(0.0)
  @tab.pointer_down()
}

fn Pointer.move(self, right: F64) {
  if @is_finger {
    @tab.finger_move(css(".app"), @x + right, @y)
  } else {
    @tab.point_at(css(".app"), @x + right, @y)
  }
}

fn Pointer.lift(self) {
  if @is_finger { @tab.finger_up() } else { @tab.pointer_up() }
}

type Cancel = escape | escape_at_once | escape_after_a_key | undo | other_tab

test "whatever is dragged and however it's cancelled, it changes nothing until the next press" {
  set_time_limit(5m)
  (control, is_finger) = (each(controls), each(false, true))
  tab = open_with(Plan(1), has_touch_screen: is_finger)
  tab.click(control.panel)
  box = tab.bounding_box(control.name)
  pointer = Pointer { tab, is_finger, x: box.x + control.middle.0, y: box.y + control.middle.1 }
  for cancel in Cancel.all {
    before = shown(tab, control)
    var plan = saved_plan(tab)
    pointer.press()
    if cancel != :escape_at_once {
      pointer.move(80.0)
      expect shown(tab, control) != before
    }

    if cancel == :escape_after_a_key { tab.press("right") }
    match cancel {
      :undo => tab.press("ctrl+z")
      :other_tab => {
        plan.priority = :reach
        tab.store(:local, "plan", json.encode(plan))
        wait(100ms)
      }
      else => tab.press("escape")
    }

    for right in [81.0, 120.0, 80.0] {
      pointer.move(right)
      expect shown(tab, control) == before
    }

    pointer.lift()
    wait(1s)
    expect shown(tab, control) == before and saved_plan(tab) == plan and tab.is_disabled("Undo")

    // A key works, on the slider that the mouse left with the focus.
    if is_finger or before.value.is_empty() { tab.focus(control.name) }
    tab.press("right")
    expect saved_plan(tab) != plan
    tab.press("ctrl+z")

    // So does a drag to the very place where the last was cancelled.
    pointer.press()
    pointer.move(80.0)
    dropped = shown(tab, control)
    pointer.lift()
    wait(1s)
    expect dropped != before and shown(tab, control) == dropped and saved_plan(tab) != plan
    tab.press("ctrl+z")
    expect saved_plan(tab) == plan and tab.is_disabled("Undo")
  }
}

test "a slider's drag that's cancelled stays cancelled, and the next one works" {
  (panel, slider, start, to, further) =
    each(("Zone", longest_ride, 5, 12, 15), ("Export", "Corner limit", 16, 59, 80))
  tab = open_tab("/")
  tab.click(panel)
  slide(tab, slider, to)
  expect tab.value(slider) == "{to}"
  tab.press("escape")
  point_along(tab, slider, to, right: 1.0)
  point_along(tab, slider, further)
  tab.pointer_up()
  expect tab.value(slider) == "{start}" and tab.is_disabled("Undo")
  tab.reload()
  tab.click(panel)
  expect tab.value(slider) == "{start}"
  slide(tab, slider, to)
  tab.pointer_up()
  expect tab.value(slider) == "{to}" and tab.is_enabled("Undo")
}

test "Escape or Undo in the middle of a drag takes back just that drag" {
  key = each("escape", "ctrl+z")
  tab = open_tab("/")
  tab.press_in("Handle 4", "left")
  before = drawn_points(tab, ".outline")
  pull(tab, "Add a handle after handle 16", Point { x: 17_000, y: 6500 })
  expect tab.count(css(".handle")) == 17
  tab.press(key)
  point_to(tab, Point { x: 16_000, y: 7000 })
  tab.pointer_up()
  expect drawn_points(tab, ".outline") == before
}

test "an interrupted touch leaves the boundary as it was" {
  tab = open_with(Plan(1), has_touch_screen: true)
  before = drawn_points(tab, ".outline")
  tab.finger_down("Handle 1", 12.0, 12.0)
  tab.finger_move("Handle 1", 12.0, 60.0)
  expect drawn_points(tab, ".outline") != before
  tab.cancel_touch()
  expect drawn_points(tab, ".outline") == before and tab.is_disabled("Undo")
}

test "an interrupted touch leaves the promise as it was" {
  tab = open_with(Plan(1), has_touch_screen: true)
  tab.finger_down(longest_ride, 200.0, 8.0)
  tab.finger_move(longest_ride, 240.0, 8.0)
  expect tab.texts(css("output")) == ["13 minutes"]
  tab.cancel_touch()
  wait(1s)
  expect tab.texts(css("output")) == ["5 minutes"] and tab.is_disabled("Undo")
}

fn leave_and_come_back(tab: BrowserTab) {
  tab.hide()
  wait(100ms)
  tab.show()
}

test "a drag is cancelled when the window loses the focus" {
  tab = first_visit()
  box = tab.bounding_box("Handle 3")
  point_at_middle(tab, box)
  tab.pointer_down()
  point_at_middle(tab, box, right: 60.0, down: -60.0)
  expect scores(tab) == [147, 181, 558, 260]
  leave_and_come_back(tab)
  point_at_middle(tab, box, right: 80.0, down: -70.0)
  tab.pointer_up()
  expect scores(tab) == starting_scores and tab.is_disabled("Undo")

  slide(tab, longest_ride, 12)
  expect tab.value(longest_ride) == "12"
  leave_and_come_back(tab)
  point_along(tab, longest_ride, 14)
  tab.pointer_up()
  expect tab.value(longest_ride) == "5" and tab.is_disabled("Undo")
}

test "one finger can hold a handle while another holds a slider, and Escape cancels both" {
  is_cancelled = each(false, true)
  tab = open_with(Plan(1), has_touch_screen: true)
  start = handle_place(tab, 1)
  tab.finger_down("Handle 1", 12.0, 12.0)
  tab.finger_down(longest_ride, 200.0, 8.0, finger: 2)
  tab.finger_move("Handle 1", 12.0, 60.0)
  expect handle_place(tab, 1) != start and tab.value(longest_ride) != "5"
  if is_cancelled { tab.press("escape") }
  tab.finger_up(finger: 2)
  tab.finger_up()
  wait(1s)
  plan = saved_plan(tab)
  expect (plan.boundary == Plan(1).boundary) == is_cancelled and (plan.promise == 5) == is_cancelled
  expect plan.boundary.handles[0] == handle_place(tab, 1)
}

test "a drag is given up when a second tab removes the handle that's held" {
  (first, second) = (open_tab("/"), open_tab("/"))
  pull(first, "Handle 16", Point { x: 14_000, y: 6000 })
  expect drawn_points(first, ".outline") != Plan(1).boundary.outline
  second.press_in("Handle 16", "delete")
  wait(1s)
  point_to(first, Point { x: 15_000, y: 7000 })
  first.pointer_up()
  wait(1s)
  expect expect_tabs_agree(first, second).boundary.handles == Plan(1).boundary.handles[..15]
}

test "a drag is given up when a second tab removes the cut-out that's held" {
  plan = plan_cut_at(five_cut_out_homes[..2])
  (first, second) = (open_with(plan), open_tab("/"))
  pull(first, "Handle 1 of cut-out 2", plan.cut_outs[1].handles[0].moved(60.0, -1.5))
  expect drawn_cut_outs(first)[1] != plan.cut_outs[1].outline
  second.click("Remove cut-out 1")
  wait(1s)
  point_to(first, plan.cut_outs[1].handles[0].moved(90.0, -1.5))
  first.pointer_up()
  wait(1s)
  for tab in [first, second] { expect drawn_cut_outs(tab) == [plan.cut_outs[1].outline] }
}
