import test_tabs { BrowserTab, css, open_tab, role }
import ../rules/curve { Curve }
import ../rules/plan { Plan }
import ../testing/judging { expect_homes_judged }
import ../testing/plans { five_cut_out_homes, place_of, plan_cut_at, plan_with_cut_out }
import ../testing/reading { drawn_cut_outs, drawn_points, drawn_rings, handle_place, scores }
import ../testing/steps { first_visit, open_with, point_to, pull }

with test_tabs

const north = Point { x: 17_000, y: 6500 }

test "a drag moves a handle, judges the homes again, and is undone in one step" {
  tab = open_tab("/")
  before = drawn_points(tab, ".outline")
  expect tab.is_disabled("Undo")
  pull(tab, "Handle 1", Point { x: 19_000, y: 5000 })
  point_to(tab, north)
  expect_homes_judged(tab, Plan(1))
  tab.pointer_up()
  expect handle_place(tab, 1).meters_to(north) < 8.0
  tab.click("Undo")
  expect drawn_points(tab, ".outline") == before and tab.is_disabled("Undo")
  tab.press("ctrl+shift+z")
  expect handle_place(tab, 1).meters_to(north) < 8.0
}

test "a handle follows the pointer on a zoomed map, which stays still" {
  tab = open_tab("/")
  pull(tab, "Handle 1", Point { x: 18_000, y: 9000 })
  tab.pointer_up()
  tab.click("Zoom in")
  test_tabs.wait(1s)
  sheet = tab.bounding_box(css(".sheet"))
  target = Point { x: 19_000, y: 11_000 }
  pull(tab, "Handle 1", target)
  tab.pointer_up()
  expect handle_place(tab, 1).meters_to(target) < 5.0 and tab.bounding_box(css(".sheet")) == sheet
}

test "a handle stops short of crossing the curve, and the page says why" {
  tab = open_tab("/")
  pull(tab, "Handle 1", north)
  point_to(tab, Point { x: 18_000, y: 26_000 })
  expect tab.has_text(role(:alert), "can’t cross itself")
  tab.pointer_up()
  expect geometry.is_simple(drawn_points(tab, ".outline")) and handle_place(tab, 1).y < 24_400
  expect not tab.has_text(css(".hint"), "can’t cross itself")
}

test "pulling a plus adds one handle, and a double click removes it" {
  tab = open_tab("/")
  before = drawn_points(tab, ".outline")
  pull(tab, "Add a handle after handle 16", north)
  tab.pointer_up()
  expect tab.count(css(".handle")) == 17 and handle_place(tab, 17).meters_to(north) < 8.0
  expect tab.is_focused("Handle 17")
  test_tabs.wait(1s)
  tab.double_click("Handle 17")
  expect drawn_points(tab, ".outline") == before
}

test "the keys move, add and remove handles" {
  tab = open_tab("/")
  tab.press_in("Handle 1", "down")
  tab.press("shift+right")
  expect handle_place(tab, 1) == Point { x: 18_900, y: 2880 }
  tab.press_in("Add a handle after handle 2", "enter")
  expect tab.count(css(".handle")) == 17 and tab.is_focused("Handle 3")
  tab.press("delete")
  expect tab.count(css(".handle")) == 16
}

test "Backspace removes one handle, however long it's held" {
  tab = first_visit()
  tab.focus("Handle 3")
  tab.key_down("backspace")
  for _ in 0..4 { tab.key_repeat("backspace") }
  tab.key_up("backspace")
  expect tab.count(css(".handle")) == 15 and scores(tab) == [126, 181, 558, 281]
}

test "a span offers a plus only while it's long enough" {
  tab = first_visit()
  for (handle_count, plus_count) in [(17, 17), (18, 16)] {
    tab.click("Add a handle after handle 1")
    expect tab.count(css(".handle")) == handle_count
    expect tab.count(css(".adder:not(.unused)")) == plus_count
  }
}

test "the last three handles can't be removed" {
  tab = open_tab("/")
  for number in [16, 15, 14, 13, 11, 10, 9, 8, 7, 5, 4, 3, 2, 1] {
    tab.focus("Handle {number}")
    tab.click("Remove handle")
  }

  expect tab.count(css(".handle")) == 3
  expect tab.is_visible("A boundary needs at least 3 handles.")
}

// Its three handles are only just far enough apart.
fn cramped_plan() -> Plan {
  Plan { ..Plan(1), boundary: Curve.circle(north, 30.0, 3) else panic("it has room") }
}

test "an arrow key that's refused says why, as a drag does" {
  tab = open_with(cramped_plan())
  tab.press_in("Handle 1", "down")
  expect drawn_points(tab, ".outline") == cramped_plan().boundary.outline
  expect tab.is_visible("The boundary can’t cross itself, and handles need a little room.")
}

test "a key on a handle either changes the boundary or says why not, and never both" {
  set_time_limit(120s)
  (number, key) = (each(1, 2), each("up", "down", "left", "right", "shift+down", "delete"))
  tab = open_with(cramped_plan())
  tab.press_in("Handle {number}", key)
  is_refused = drawn_points(tab, ".outline") == cramped_plan().boundary.outline
  expect is_refused
    == ["can’t cross itself", "needs at least"].any(reason => tab.has_text(css("body"), reason))
}

const why_not_inside = "A cut-out has to stay inside the boundary, without touching it."
const why_not_apart = "Cut-outs can’t touch or overlap each other."

test "a cut-out is left out of the zone's fill, its scores and its area" {
  plan = plan_cut_at(five_cut_out_homes)
  tab = open_with(plan)
  expect drawn_cut_outs(tab) == plan.cut_outs.map(it => it.outline)
  expect drawn_rings(tab, ".zone") == [plan.boundary.outline] + drawn_cut_outs(tab)
  expect scores(tab) == [106, 186, 553, 301]
  expect tab.texts(css(".coverage")) == [
    "The zone covers 4.4 km² and 659 homes. No route reaches 2 of them, which always count as slow.",
  ]
  expect_homes_judged(tab, plan)
}

test "a cut-out's handle is dragged, and that's undone in one step" {
  plan = plan_cut_at(five_cut_out_homes[..2])
  tab = open_with(plan)
  target = plan.cut_outs[0].handles[3].moved(120.0, 1.5)
  pull(tab, "Handle 4 of cut-out 1", target)
  tab.pointer_up()
  expect drawn_cut_outs(tab)[0][48].meters_to(target) < 8.0
    and tab.is_focused("Handle 4 of cut-out 1")
  expect drawn_cut_outs(tab)[1] == plan.cut_outs[1].outline
  expect drawn_points(tab, ".outline") == plan.boundary.outline
  expect_homes_judged(tab, plan)
  tab.click("Undo")
  expect drawn_cut_outs(tab)[0] == plan.cut_outs[0].outline and tab.is_disabled("Undo")
}

test "the boundary can't be moved onto a cut-out, or jump past one" {
  plan = plan_cut_at(["35 Potter Lane"])
  tab = open_with(plan)
  tab.press_in("Handle 4", "left")
  expect tab.is_visible(why_not_inside)
  pull(tab, "Handle 4", place_of("42 Mason Lane"))
  expect tab.texts(css(".hint [role=alert]")) == [why_not_inside]
  tab.pointer_up()
  expect drawn_points(tab, ".outline") == plan.boundary.outline and tab.is_disabled("Undo")
}

test "nor can it lose a handle that a cut-out needs" {
  tab = open_with(plan_cut_at(["35 Potter Lane"]))
  tab.press_in("Handle 4", "delete")
  expect tab.is_visible(why_not_inside) and tab.is_disabled("Undo")
}

test "a cut-out's handle stops short of another cut-out" {
  tab = open_with(plan_cut_at(five_cut_out_homes[..2]))
  start = drawn_cut_outs(tab)[0][0]
  tab.focus("Handle 1 of cut-out 1")
  for presses in 1..=8 {
    tab.press("up")
    expect drawn_cut_outs(tab)[0][0] == Point { ..start, y: start.y - 180 * min(presses, 7) }
    expect tab.is_visible(why_not_apart) == (presses == 8)
  }

  expect scores(tab) == [117, 186, 553, 290]
}

test "a cut-out's handles are added and removed by pointer, as the boundary's are" {
  plan = plan_with_cut_out(150.0, 6)
  tab = open_with(plan)
  target = Point { x: 16_800, y: 11_500 }
  pull(tab, "Add a handle after handle 6 of cut-out 1", target)
  tab.pointer_up()
  expect drawn_cut_outs(tab)[0][96].meters_to(target) < 8.0
  test_tabs.wait(1s)
  tab.double_click("Handle 7 of cut-out 1")
  expect drawn_cut_outs(tab) == [plan.cut_outs[0].outline]
  tab.click("Handle 2 of cut-out 1")
  expect tab.has_text(css(".hint"), "Handle 2 of cut-out 1")
  tab.click("Remove handle")
  expect tab.count(css(".handle.slight")) == 5 and tab.count(css(".handle")) == 21
}

test "the keys give a cut-out 12 handles at most, and 3 at least" {
  tab = open_with(plan_with_cut_out(400.0, 11))
  expect tab.count(css(".adder.slight:not(.unused)")) == 11
  tab.press_in("Add a handle after handle 1 of cut-out 1", "enter")
  expect tab.is_focused("Handle 2 of cut-out 1") and tab.count(css(".handle.slight")) == 12
  expect tab.count(css(".adder.slight:not(.unused)")) == 0
  for number in [12, 11, 10, 8, 7, 6, 4, 3, 2, 1] {
    tab.press_in("Handle {number} of cut-out 1", "delete")
  }

  expect tab.count(css(".handle.slight")) == 3
  expect tab.is_visible("A cut-out needs at least 3 handles.")
}

test "a cut-out's handles keep their distance, as the boundary's do" {
  tab = open_with(plan_with_cut_out(30.0, 3))
  tab.press_in("Handle 1 of cut-out 1", "down")
  expect tab.is_visible("A cut-out can’t cross itself, and handles need a little room.")
  expect tab.is_disabled("Undo")
}
