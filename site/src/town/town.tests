fn at(x_meters: Int, y_meters: Int) -> Point { Point { x: x_meters * 9, y: y_meters * 9 } }

// A lane leads to a bridge, and a one-way avenue comes back from its far end.
fn triangle() -> Town {
  Town {
    name: "Triangle",
    spots: [at(0, 0), at(100, 0), at(400, 0), at(400, 300)],
    streets: [
      Street { name: "Low Lane", kind: :lane, is_one_way: false, spots: [0, 1, 2] },
      Street { name: "Old Bridge", kind: :bridge, is_one_way: false, spots: [2, 3] },
      Street { name: "High Avenue", kind: :avenue, is_one_way: true, spots: [3, 0] },
    ],
    homes: [],
  }
}

fn times(kitchen: Point, closed_bridges: [Text]) -> List<Int?> {
  rides = triangle().rides_from([kitchen], closed_bridges)
  List.filled_by(4, spot => rides.seconds_to(spot))
}

test "each kind of street is ridden at its own speed, and a one-way street only one way" {
  expect times(at(0, 0), []) == [some(0), some(30), some(120), some(192)]
  expect times(at(400, 300), []) == [some(100), some(130), some(72), some(0)]
}

test "a closed bridge can't be ridden either way" {
  expect times(at(0, 0), ["Old Bridge"]) == [some(0), some(30), some(120), none]
  expect times(at(400, 300), ["Old Bridge"]) == [some(100), some(130), some(220), some(0)]
}

test "a kitchen goes to the nearest junction, and not to a stop that's nearer" {
  expect triangle().junction_near(at(110, 0)) == 0 and triangle().junction_near(at(380, 280)) == 3
}

expect triangle().junction_name(at(390, 10)) == "Low Lane & Old Bridge"

test "a home is served from the nearer end of a two-way street" {
  (x, end) = each((190, 0), (210, 400))
  home = Home { address: "1 Low Lane", place: at(x, 20), spot: 1 }
  expect triangle().junction_serving(home) == at(end, 0)
}
