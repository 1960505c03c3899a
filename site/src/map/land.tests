import test_tabs { css, open_tab }
import ../testing/reading { drawn_points }
import ../town/builder

with test_tabs

test "each kind of street is drawn where it's ridden" {
  tab = open_tab("/")
  built = builder.build(1)
  for kind in StreetKind.all {
    spots = built.streets.filter(street => street.kind == kind).flat_map(street => street.spots)
    expect drawn_points(tab, ".road.{kind.name}") == spots.map(spot => built.spots[spot])
  }
}

test "each one-way street has an arrow, which points the way that it's ridden" {
  tab = open_tab("/")
  built = builder.build(1)
  one_ways = built.streets.filter(street => street.is_one_way)
  points = drawn_points(tab, ".arrows")
  expect points.size == 3 * one_ways.size
  for index, street in one_ways {
    (wing, tip, end) = (points[3 * index], points[3 * index + 1], built.spots[street.spots[3]])
    expect tip.meters_to(built.middle_of(street)) < 10.0
    expect tip.meters_to(end) < wing.meters_to(end)
  }
}

// A handle is 24 pixels high at full size, and its number is 11.
test "on a phone, the scale bar's label is no smaller than a handle's number" {
  tab = open_tab("/")
  tab.resize(390, 800)
  handle = tab.bounding_box("Handle 1")
  expect tab.bounding_box(css(".sheet :not(:has(*))", text: "500 m")).height
    >= handle.height * 11.0 / 24.0
}

test "at any size and zoom, the label is that large, and stands just over its bar" {
  set_time_limit(120s)
  (width, height) = each((320, 568), (390, 800), (844, 390), (820, 1100), (1400, 900))
  tab = open_tab("/")
  tab.resize(width, height)
  for zoom_count in 0..=3 {
    if zoom_count > 0 { tab.click("Zoom in") }
    test_tabs.wait(1s)
    label = tab.bounding_box(css(".sheet :not(:has(*))", text: "500 m"))
    bar = tab.bounding_box(css(".scale path"))
    expect label.height >= tab.bounding_box("Handle 1").height * 11.0 / 24.0
    expect (label.x + label.width / 2.0 - bar.x - bar.width / 2.0).abs() < 1.0
    expect 0.0 <= bar.y + bar.height - label.y - label.height < label.height
    expect zoom_count > 0 or label.y >= tab.bounding_box(css(".frame")).y
  }
}
