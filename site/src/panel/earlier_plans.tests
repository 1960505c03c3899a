import test_tabs { BrowserTab, becomes_true, css, open_tab, wait }

with test_tabs

fn listed(tab: BrowserTab) -> List<Text> {
  tab.click("Town")
  tab.texts(css(".earlier-plans .grow"))
}

// The rows are numbered from 1, at the top.
fn reopen(tab: BrowserTab, row: Int) {
  tab.click("Town")
  tab.press_in(css(".earlier-plans li:nth-child({row}) button", text: "Reopen"), "enter")
}

fn exported_file(tab: BrowserTab) -> Text {
  tab.click("Export")
  wait(1s)
  tab.click("Download GeoJSON")
  (tab.downloads().last() else panic("nothing was downloaded")).text()
}

test "a fitted plan can be reopened after New town in a second tab, and a reload" {
  set_time_limit(120s)
  first = open_tab("/")
  first.click("Fit it for me")
  expect becomes_true(60s, () => first.is_visible("Fit it for me"))
  file = exported_file(first)
  second = open_tab("/")
  second.click("New town")
  second.close()
  wait(1s)
  new_town = first.texts(css(".town-name, .score dd"))
  expect listed(first) == ["Everbridge 39 slow, 25 missed"]

  first.reload()
  reopen(first, 1)
  expect first.texts(css(".score dd")) == ["39", "25", "714", "368"]
  expect exported_file(first) == file
  expect listed(first) == ["Everbridge 39 slow, 25 missed"]
  first.click("Undo")
  expect first.texts(css(".town-name, .score dd")) == new_town and first.is_disabled("Undo")
}
