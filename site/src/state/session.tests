import test_tabs { BrowserTab, css, open_blank_tab, wait }

with test_tabs

fn open_touch_screen() -> BrowserTab {
  tab = open_blank_tab()
  tab.add_touch_screen()
  tab.visit("/")
  tab
}

test "an interrupted touch leaves the promise as it was" {
  tab = open_touch_screen()
  tab.finger_down("Longest ride, in minutes", 200.0, 8.0)
  tab.finger_move("Longest ride, in minutes", 240.0, 8.0)
  expect tab.texts(css("output")) == ["13 minutes"]
  tab.cancel_touch()
  wait(1s)
  expect tab.texts(css("output")) == ["5 minutes"] and tab.is_disabled("Undo")
}
