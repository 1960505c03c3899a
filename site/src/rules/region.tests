fn at(x: Int, y: Int) -> Point { Point { x, y } }

fn square(left: Int, top: Int, side: Int) -> List<Point> {
  [at(left, top), at(left + side, top), at(left + side, top + side), at(left, top + side)]
}

test "a hole keeps out what's strictly inside it, and not what's on its ring" {
  region = Region { outer: square(0, 0, 20), holes: [square(2, 2, 4), square(10, 10, 4)] }
  expect not [at(3, 3), at(12, 12), at(21, 0)].any(point => region.includes(point))
  expect [at(2, 2), at(14, 12), at(8, 8), at(20, 5)].all(point => region.includes(point))
  expect region.touches(at(14, 12)) and region.touches(at(20, 5)) and not region.touches(at(12, 12))
  expect region.corner_count() == 12
}

expect Region {
  outer: square(0, 0, 18_000),
  holes: [square(10, 10, 9000).reversed()],
}.square_kilometers() == 3.0

test "a hole isn't inside a ring that it touches, crosses, surrounds or is beside" {
  outer = square(0, 0, 20)
  expect lies_inside(square(1, 1, 18), outer)
  for hole in [square(0, 5, 4), square(18, 5, 4), square(-1, -1, 22), square(30, 5, 4), outer] {
    expect not lies_inside(hole, outer)
  }
}

test "nor is it if its corners are inside, but an edge crosses a notch" {
  notched = [at(0, 0), at(20, 0), at(20, 20), at(10, 4), at(0, 20)]
  expect not lies_inside([at(2, 2), at(18, 2), at(18, 8), at(2, 8)], notched)
}

test "two holes aren't apart if they touch at a corner, cross, or one is in the other" {
  first = square(0, 0, 10)
  expect lie_apart(first, square(11, 0, 10))
  for second in [square(10, 10, 4), square(8, -2, 4), square(2, 2, 4), square(-2, -2, 14)] {
    expect not lie_apart(first, second) and not lie_apart(second, first)
  }
}

test "every hole is compared with the outer ring, and with every other" {
  (outer, holes) = (square(0, 0, 40), [square(1, 1, 4), square(10, 1, 4), square(20, 1, 4)])
  expect Region { outer, holes }.has_holes_inside() and Region { outer, holes }.has_holes_apart()
  expect not Region { outer, holes: holes + [square(50, 1, 4)] }.has_holes_inside()
  expect not Region { outer, holes: holes + [square(2, 2, 2)] }.has_holes_apart()
}
