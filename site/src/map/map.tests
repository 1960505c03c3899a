import test_tabs { BoundingBox, BrowserTab, css, open_tab, wait }
import ../helpers { handle_place }

with test_tabs

const zoom_buttons = ["Zoom in", "Zoom out", "Show all"]

fn point_at_middle(tab: BrowserTab, box: BoundingBox, right: F64 = 0.0, down: F64 = 0.0) {
  tab.point_at(css(".app"), box.x + box.width / 2.0 + right, box.y + box.height / 2.0 + down)
}

// It tries each way, since some may be blocked, and takes the drag back.
fn can_drag(tab: BrowserTab, number: Int) -> Bool {
  (box, before) = (tab.bounding_box("Handle {number}"), handle_place(tab, number))
  point_at_middle(tab, box)
  tab.pointer_down()
  has_moved = [(-8.0, 0.0), (0.0, -8.0), (8.0, 0.0), (0.0, 8.0)].any(((right, down)) => {
    point_at_middle(tab, box, right, down)
    handle_place(tab, number) != before
  })

  tab.press("escape")
  tab.pointer_up()
  wait(1s)
  has_moved
}

fn expect_zoom_buttons_work(tab: BrowserTab) {
  for (button, scale) in [("Zoom in", 2), ("Zoom out", 1), ("Zoom in", 2), ("Show all", 1)] {
    tab.click(button)
    wait(1s)
    expect tab.attribute(css(".sheet"), "style") == "--zoom: {scale};"
  }
}

test "a handle that's dragged toward a zoom button can be dragged again" {
  set_time_limit(120s)
  (width, height) = each((1400, 900), (390, 800))
  tab = open_tab("/")
  tab.resize(width, height)
  for button in zoom_buttons {
    tab.hover("Handle 7")
    tab.pointer_down()
    point_at_middle(tab, tab.bounding_box(button))
    tab.pointer_up()
    wait(1s)
    expect handle_place(tab, 7).y == 27_000 and can_drag(tab, 7)
    expect_zoom_buttons_work(tab)
  }
}
