import test_tabs { BrowserTab, css, open_tab, wait }
import ../helpers { point_along, slide }

with test_tabs

test "a slider's drag that's cancelled stays cancelled, and the next one works" {
  (panel, slider, start, to, further) =
    each(("Zone", "Longest ride, in minutes", 5, 12, 15), ("Export", "Corner limit", 16, 59, 80))
  tab = open_tab("/")
  tab.click(panel)
  slide(tab, slider, to)
  expect tab.value(slider) == "{to}"
  tab.press("escape")
  point_along(tab, slider, to, right: 1.0)
  point_along(tab, slider, further)
  tab.pointer_up()
  expect tab.value(slider) == "{start}" and tab.is_disabled("Undo")
  tab.reload()
  tab.click(panel)
  expect tab.value(slider) == "{start}"
  slide(tab, slider, to)
  tab.pointer_up()
  expect tab.value(slider) == "{to}" and tab.is_enabled("Undo")
}
