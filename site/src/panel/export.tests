import json
import test_tabs { BrowserTab, css, open_tab, wait }
import ../helpers { drawn_points, is_encircled }
import ../rules/geometry { Point }
import ../town/builder

with test_tabs

fn open_export() -> BrowserTab {
  tab = open_tab("/")
  tab.click("Export")
  wait(1s)
  tab
}

// What someone who's sent the file would find in it.
data Received { ring: List<Point>, added: List<Text>, dropped: List<Text>, says_same: Bool }

fn download(tab: BrowserTab) -> Received {
  tab.click("Download GeoJSON")
  file = tab.downloads().last() else panic("nothing was downloaded")
  expect file.name == "everbridge-delivery-zone.geojson"
  feature = json.parse(file.body)
  properties = feature.at("properties")
  var received = Received {
    ring: [],
    added: [],
    dropped: [],
    says_same: properties.at("same_homes_as_curve").bool(),
  }

  for it in feature.at("geometry").at("coordinates").item(0).items() {
    received.ring.push(Point.near(it.item(0).float() * 1e6, 27_000.0 - it.item(1).float() * 1e6))
  }

  for it in properties.at("homes_added").items() { received.added.push(it.at("address").text()) }
  for it in properties.at("homes_dropped").items() {
    received.dropped.push(it.at("address").text())
  }

  received
}

// Checks the file, the list, the words and the drawing against the curve that's on the screen.
// Returns how many homes change sides.
fn check_export(tab: BrowserTab, limit: Int) -> Int {
  received = download(tab)
  (curve, corners) = (drawn_points(tab, ".outline"), received.ring[1..])
  expect received.ring.first() == received.ring.last() and corners.size <= limit
  expect drawn_points(tab, ".polygon") == received.ring[..corners.size]

  homes = builder.build(1).homes
  added = homes.filter(it => is_encircled(corners, it.place) and not is_encircled(curve, it.place))
  dropped =
    homes.filter(it => is_encircled(curve, it.place) and not is_encircled(corners, it.place))
  changed = added + dropped
  expect received.added == added.map(it => it.address)
  expect received.dropped == dropped.map(it => it.address)
  expect received.says_same == changed.is_empty()
  expect drawn_points(tab, ".changed") == changed.map(it => it.place)
  expect tab.has_text(css(".outcome"), "With {corners.size} corners")
  expect tab.has_text(css(".outcome"), "exactly the same homes") == changed.is_empty()
  if not changed.is_empty() {
    expect tab.has_text(css(".outcome"), ": {added.size} added and {dropped.size} dropped.")
  }

  // The table draws only the rows that are in view.
  rows =
    added.flat_map(it => [it.address, "Added"]) + dropped.flat_map(it => [it.address, "Dropped"])
  shown = tab.texts(css(".home-table td:not(:last-child)"))
  expect rows.starts_with(shown) and shown.size >= min(rows.size, 10)
  changed.size
}

test "the file, the list and the map all name just the homes that change sides" {
  tab = open_export()
  var most_changed = 0
  for limit in [3, 7, 12] {
    tab.type("Corner limit", "{limit}")
    changed = check_export(tab, limit)
    height = tab.attribute(css(".chart rect.chosen"), "height")?.to_float() else 0.0
    if limit == 3 { most_changed = changed }
    expect changed > 0
      and (height - 2.0 - 40.0 * (F64(changed) / F64(most_changed)).sqrt()).abs() < 0.01
  }
}

test "the exact polygon that's offered changes no home, and one corner fewer does" {
  tab = open_export()
  tab.type("Corner limit", "5")
  tab.click(css("button", showing: "Exact with"))
  limit = tab.value("Corner limit").to_int() else panic("the limit is a number")
  expect check_export(tab, limit) == 0 and tab.is_focused("Download GeoJSON")
  expect tab.count(css(".chart rect.exact")) == 81 - limit
  expect tab.attribute(css(".chart rect.chosen"), "x") == "{4 * (limit - 3)}"
  tab.type("Corner limit", "{limit - 1}")
  expect check_export(tab, limit - 1) > 0
}

test "nothing can be downloaded for an older curve" {
  tab = open_tab("/")
  tab.press_in("Handle 5", "shift+left")
  tab.click("Export")
  wait(1s)
  expect tab.is_visible("Download GeoJSON")
  tab.click("Undo")
  expect not tab.is_visible("Download GeoJSON") and tab.count(css(".polygon")) == 0
  wait(1s)
  _ = check_export(tab, 16)
}
