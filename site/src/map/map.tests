import test_tabs { BoundingBox, BrowserTab, css, open_tab, wait }
import ../rules/plan { Plan }
import ../testing/plans { plan_cut_at, plan_through }
import ../testing/reading { encloses, handle_place }
import ../testing/steps { choose_home, open_sized, point_at_middle }

with test_tabs

const zoom_buttons = ["Zoom in", "Zoom out", "Show all"]

// It tries each way, since some may be blocked, and takes the drag back.
fn can_drag(tab: BrowserTab, number: Int) -> Bool {
  (box, before) = (tab.bounding_box("Handle {number}"), handle_place(tab, number))
  point_at_middle(tab, box)
  tab.pointer_down()
  has_moved = [(-8.0, 0.0), (0.0, -8.0), (8.0, 0.0), (0.0, 8.0)].any(((right, down)) => {
    point_at_middle(tab, box, right, down)
    handle_place(tab, number) != before
  })

  tab.press("escape")
  tab.pointer_up()
  wait(1s)
  has_moved
}

fn expect_zoom_buttons_work(tab: BrowserTab) {
  for (button, scale) in [("Zoom in", 2), ("Zoom out", 1), ("Zoom in", 2), ("Show all", 1)] {
    tab.click(button)
    wait(1s)
    expect tab.attribute(css(".sheet"), "style") == "--zoom: {scale};"
  }
}

test "a handle that's dragged toward a zoom button can be dragged again" {
  set_time_limit(120s)
  (width, height) = each((1400, 900), (390, 800))
  tab = open_tab("/")
  tab.resize(width, height)
  for button in zoom_buttons {
    tab.hover("Handle 7")
    tab.pointer_down()
    point_at_middle(tab, tab.bounding_box(button))
    tab.pointer_up()
    wait(1s)
    expect handle_place(tab, 7).y == 27_000 and can_drag(tab, 7)
    expect_zoom_buttons_work(tab)
  }
}

// Its handles are at the map's corners, and in the middle of its sides.
fn plan_at_the_edges() -> Plan {
  plan_through([
    (0, 0), (18_000, 0), (36_000, 0), (36_000, 13_500),
    (36_000, 27_000), (18_000, 27_000), (0, 27_000), (0, 13_500),
  ])
}

fn pin_a_ride(tab: BrowserTab) {
  tab.press_in("Homes", "enter")
  wait(1s)
  tab.press_in(tab.texts(css(".home-table .address"))[0], "enter")
  wait(1s)
}

test "at any size, all of the map is clear of other buttons, with room for a handle at its edge" {
  set_time_limit(120s)
  (width, height) = each((1400, 900), (1280, 600), (820, 1100), (390, 800), (320, 568), (844, 390))
  tab = open_sized(plan_at_the_edges(), width, height)
  pin_a_ride(tab)
  frame = tab.bounding_box(css(".frame"))
  for button in tab.bounding_boxes(css(".map button:not(.sheet *)")) {
    expect not button.overlaps(frame) and encloses(tab.bounding_box(css(".map")), button)
  }

  for handle in tab.bounding_boxes(css(".handle")) { expect encloses(frame, handle) }
  for number in 1..=8 { expect can_drag(tab, number) }
}

test "at any size, a ride's buttons are in the bar, clear of each other and of the zoom buttons" {
  set_time_limit(120s)
  (width, height) = each((1400, 900), (390, 800), (360, 740), (320, 568), (568, 320))
  tab = open_sized(Plan(1), width, height)
  choose_home(tab, "42 Mason Lane")
  boxes =
    (zoom_buttons[..] + ["Close this ride", "Cut out here"]).map(label => tab.bounding_box(label))
  for index, box in boxes {
    expect encloses(tab.bounding_box(css(".foot")), box)
    expect not boxes[..index].any(other => other.overlaps(box))
  }
}

test "a drag from a handle's middle moves that handle, however near another is" {
  set_time_limit(120s)
  (width, height) = each((1400, 900), (390, 800))

  // Handles 1 and 2 are as near as neighbors may be, and 4 and 7 pinch the zone to a neck.
  plan = plan_through([
    (17_775, 4000), (18_225, 4000), (24_000, 8000), (18_100, 13_500),
    (24_000, 20_000), (12_000, 20_000), (17_900, 13_500), (12_000, 8000),
  ])
  tab = open_sized(plan, width, height)
  for number in [1, 2, 4, 7] { expect can_drag(tab, number) }
}

fn zoom_right_in(tab: BrowserTab) {
  for _ in 0..3 { tab.click("Zoom in") }
  wait(1s)
}

fn is_in_view(tab: BrowserTab, target: Str) -> Bool {
  box = tab.bounding_box(target)
  is_behind_card =
    tab.count(css(".ride-card")) > 0 and tab.bounding_box(css(".ride-card")).overlaps(box)
  encloses(tab.bounding_box(css(".frame")), box) and not is_behind_card
}

test "a handle that's moved by key on a zoomed map is in view after every press" {
  set_time_limit(120s)
  tab = open_tab("/")
  zoom_right_in(tab)
  tab.press_in("Handle 1", "up")
  expect is_in_view(tab, "Handle 1")
  for _ in 0..20 {
    tab.press("down")
    expect is_in_view(tab, "Handle 1")
  }

  expect handle_place(tab, 1).y == 2700 + 19 * 180
  expect tab.attribute(css(".sheet"), "style") == "--zoom: 6;"
}

const focused = css(".sheet :focus")

// After a key, what has the focus is in view. The zoom is the same, and the map has stayed still
// unless it had to pan.
fn expect_followed(tab: BrowserTab, key: Str) {
  before = tab.bounding_box(css(".sheet"))
  tab.press(key)
  (after, box) = (tab.bounding_box(css(".sheet")), tab.bounding_box(focused))
  expect is_in_view(tab, focused) and (after.width - before.width).abs() < 0.01
  unpanned = BoundingBox { ..box, x: box.x + before.x - after.x, y: box.y + before.y - after.y }
  expect after == before or not encloses(tab.bounding_box(css(".frame")), unpanned)
}

test "everything on the map is in view as the Tab key comes to it" {
  set_time_limit(120s)

  // The curve through the map's corners bulges off it, where no pan can go.
  (plan, width, height, zoom_count, has_card) = each(
    (Plan(1), 1400, 900, 3, false),
    (Plan(1), 390, 800, 3, false),
    (Plan(1), 390, 800, 0, true),
    (plan_at_the_edges(), 1400, 900, 0, true),
    (plan_at_the_edges(), 844, 390, 1, true),
  )
  tab = open_sized(plan, width, height)
  if has_card { pin_a_ride(tab) }
  for _ in 0..zoom_count { tab.press_in("Zoom in", "enter") }
  wait(1s)
  tab.focus("Map of Everbridge")

  // There are five bridges and two kitchens, and a + for each handle.
  for _ in 0..7 + 2 * plan.boundary.handles.size { expect_followed(tab, "tab") }
  expect tab.is_focused("Handle {plan.boundary.handles.size}")
}

test "whichever key moves what has the focus, the map follows" {
  set_time_limit(120s)
  (target, keys) = each(
    ("Handle 1", "shift+down shift+down shift+down shift+down shift+down shift+down shift+down"),
    ("Handle 5", "left delete delete delete ctrl+z ctrl+z ctrl+z ctrl+shift+z ctrl+shift+z"),
    ("Handle 4 of cut-out 1", "shift+down shift+down shift+down shift+down shift+down ctrl+z"),
    ("Kitchen A", "up up up left left left down down right right ctrl+z ctrl+z"),
    ("Add a handle after handle 9", "enter shift+left shift+left shift+up"),
  )
  plan = if target.contains("cut-out") { plan_cut_at(["42 Mason Lane"]) } else { Plan(1) }
  tab = open_sized(plan, 390, 800)
  zoom_right_in(tab)
  tab.focus(target)
  for key in keys.words() { expect_followed(tab, key) }
}

test "the pointer doesn't pan the map, even when it drops a new handle out of view" {
  tab = open_tab("/")
  tab.click("Zoom in")
  wait(1s)
  tab.press_in("Handle 1", "up")
  sheet = tab.bounding_box(css(".sheet"))
  tab.hover("Add a handle after handle 1")
  tab.pointer_down()
  point_at_middle(tab, tab.bounding_box(css(".hint")), right: 200.0, down: -20.0)
  tab.pointer_up()
  wait(1s)
  expect tab.is_focused("Handle 2") and not is_in_view(tab, "Handle 2")
  expect tab.bounding_box(css(".sheet")) == sheet
}

test "a cut-out's handles leave gaps between them, and each can be taken hold of, at any size" {
  set_time_limit(120s)
  (width, height) = each((1400, 900), (390, 800))
  tab = open_sized(plan_cut_at(["35 Potter Lane"]), width, height)
  boxes = tab.bounding_boxes(css(".handle.slight"))
  radius = (boxes[3].y - boxes[0].y) / 2.0
  for index, box in boxes {
    expect box.width < 0.7 * radius and box.height < 0.7 * radius
    point_at_middle(tab, box)
    tab.pointer_down()
    expect tab.attribute(css(".handle.chosen"), "aria-label") == "Handle {index + 1} of cut-out 1"
    tab.pointer_up()
    wait(1s)
  }
}
