import test_tabs { open_tab }
import ../helpers { drawn_points }
import ../town/builder

with test_tabs

test "each kind of street is drawn where it's ridden" {
  tab = open_tab("/")
  built = builder.build(1)
  for kind in StreetKind.all {
    spots = built.streets.filter(street => street.kind == kind).flat_map(street => street.spots)
    expect drawn_points(tab, ".road.{kind.name}") == spots.map(spot => built.spots[spot])
  }
}

test "each one-way street has an arrow, which points the way that it's ridden" {
  tab = open_tab("/")
  built = builder.build(1)
  one_ways = built.streets.filter(street => street.is_one_way)
  points = drawn_points(tab, ".arrows")
  expect points.size == 3 * one_ways.size
  for index, street in one_ways {
    (wing, tip, end) = (points[3 * index], points[3 * index + 1], built.spots[street.spots[3]])
    expect tip.meters_to(built.middle_of(street)) < 10.0
    expect tip.meters_to(end) < wing.meters_to(end)
  }
}
