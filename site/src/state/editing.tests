import json
import test_tabs { BrowserTab, css, open_tab, wait }
import ../rules/plan { Plan }
import ../testing/reading { drawn_points, saved_plan }
import ../testing/steps { open_with, point_along, slide }

with test_tabs

test "a slider's drag that's cancelled stays cancelled, and the next one works" {
  (panel, slider, start, to, further) =
    each(("Zone", "Longest ride, in minutes", 5, 12, 15), ("Export", "Corner limit", 16, 59, 80))
  tab = open_tab("/")
  tab.click(panel)
  slide(tab, slider, to)
  expect tab.value(slider) == "{to}"
  tab.press("escape")
  point_along(tab, slider, to, right: 1.0)
  point_along(tab, slider, further)
  tab.pointer_up()
  expect tab.value(slider) == "{start}" and tab.is_disabled("Undo")
  tab.reload()
  tab.click(panel)
  expect tab.value(slider) == "{start}"
  slide(tab, slider, to)
  tab.pointer_up()
  expect tab.value(slider) == "{to}" and tab.is_enabled("Undo")
}

type Cancel = escape | escape_at_once | escape_after_a_key | undo | other_tab

// Where a control is taken hold of, from its top left corner.
data Control { panel: Text, name: Text, x: F64, y: F64 }

const controls: List<Control> = [
  Control { panel: "Zone", name: "Longest ride, in minutes", x: 73.0, y: 8.0 },
  Control { panel: "Export", name: "Corner limit", x: 66.0, y: 8.0 },
  Control { panel: "Zone", name: "Handle 1", x: 12.0, y: 12.0 },
  Control { panel: "Zone", name: "Kitchen A", x: 12.0, y: 12.0 },
]

// A mouse or a finger, which moves along a level line from where it first presses.
data Pointer { tab: BrowserTab, is_finger: Bool, x: F64, y: F64 }

fn Pointer.press(self) {
  if @is_finger { return @tab.finger_down(css(".app"), @x, @y) }
  @move(0.0)
  @tab.pointer_down()
}

fn Pointer.move(self, right: F64) {
  if @is_finger {
    @tab.finger_move(css(".app"), @x + right, @y)
  } else {
    @tab.point_at(css(".app"), @x + right, @y)
  }
}

fn Pointer.lift(self) {
  if @is_finger { @tab.finger_up() } else { @tab.pointer_up() }
}

fn shown(tab: BrowserTab, control: Control) -> (List<Text>, List<Point>, Text) {
  value = if tab.attribute(control.name, "type") == "range" { tab.value(control.name) } else { "" }
  (tab.texts(css(".score dd, output")), drawn_points(tab, ".outline"), value)
}

test "whatever is dragged and however it's cancelled, it changes nothing until the next press" {
  set_time_limit(5m)
  (control, is_finger) = (each(controls), each(false, true))
  tab = open_with(Plan(1), has_touch_screen: is_finger)
  tab.click(control.panel)
  box = tab.bounding_box(control.name)
  pointer = Pointer { tab, is_finger, x: box.x + control.x, y: box.y + control.y }
  for cancel in Cancel.all {
    before = shown(tab, control)
    var plan = saved_plan(tab)
    pointer.press()
    if cancel != :escape_at_once {
      pointer.move(80.0)
      expect shown(tab, control) != before
    }

    if cancel == :escape_after_a_key { tab.press("right") }
    match cancel {
      :undo => tab.press("ctrl+z")
      :other_tab => {
        plan.priority = :reach
        tab.store(:local, "plan", json.encode(plan))
        wait(100ms)
      }
      else => tab.press("escape")
    }

    for right in [81.0, 120.0, 80.0] {
      pointer.move(right)
      expect shown(tab, control) == before
    }

    pointer.lift()
    wait(1s)
    expect shown(tab, control) == before and saved_plan(tab) == plan and tab.is_disabled("Undo")

    // A key works, on the slider that the mouse left with the focus.
    if is_finger or before.2.is_empty() { tab.focus(control.name) }
    tab.press("right")
    expect saved_plan(tab) != plan
    tab.press("ctrl+z")

    // So does a drag to the very place where the last was cancelled.
    pointer.press()
    pointer.move(80.0)
    dropped = shown(tab, control)
    pointer.lift()
    wait(1s)
    expect dropped != before and shown(tab, control) == dropped and saved_plan(tab) != plan
    tab.press("ctrl+z")
    expect saved_plan(tab) == plan and tab.is_disabled("Undo")
  }
}
