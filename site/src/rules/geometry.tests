import math { pi }

fn at(x: Coordinate, y: Coordinate) -> Point { Point { x, y } }

// A square with a notch cut into its bottom edge.
const notched = [at(0, 0), at(10, 0), at(10, 10), at(5, 4), at(0, 10)]

test "a ring contains what's inside it or on it, and not what's in its notch" {
  expect contains(notched, at(5, 2)) and contains(notched, at(1, 8))
  expect contains(notched, at(10, 5)) and contains(notched, at(5, 0))
  expect contains(notched, at(5, 4)) and contains(notched, at(0, 10))
  expect not contains(notched, at(5, 5)) and not contains(notched, at(11, 5))
}

test "a point that's level with a corner is on the right side" {
  expect contains(notched, at(2, 4)) and contains(notched, at(8, 4))
  expect not contains(notched, at(-1, 4)) and not contains(notched, at(-1, 0))
  expect not contains(notched, at(-1, 10)) and not contains(notched, at(5, 10))
}

// On so small a grid, points often fall on edges and in line with corners.
type Small = Int where 0 <= it <= 6

// This model uses no ray. It adds up the angles that the edges fill, as seen from the point.
fn winds_around(ring: [Point], point: Point) -> Bool {
  var angle = 0.0
  for index, from in ring {
    to = ring[(index + 1) % ring.size]
    (ax, ay, bx, by) = (from.x - point.x, from.y - point.y, to.x - point.x, to.y - point.y)
    (cross, dot) = (ax * by - ay * bx, ax * bx + ay * by)
    if cross == 0 and dot <= 0 { return true }
    angle += F64(cross).atan2(F64(dot))
  }

  (angle.abs() / (2.0 * pi)).round().to_int_clamped(0, 1000) % 2 == 1
}

test "containment agrees with the winding of the ring" (corners: List<(Small, Small)>) {
  ring = corners.map(((x, y)) => at(x, y))
  for x in 0..=6 {
    for y in 0..=6 {
      expect contains(ring, at(x, y)) == winds_around(ring, at(x, y))
    }
  }
}

test "a ring isn't simple if it crosses, touches or doubles back on itself" {
  expect is_simple(notched) and is_simple([at(0, 0), at(5, 0), at(10, 0), at(5, 5)])
  expect not is_simple([at(0, 0), at(10, 10), at(10, 0), at(0, 10)])
  expect not is_simple([at(0, 0), at(10, 0), at(10, 10), at(5, 0), at(0, 10)])
  expect not is_simple([at(0, 0), at(10, 0), at(5, 0)])
  expect not is_simple([at(0, 0), at(10, 0), at(10, 0), at(5, 5)])
  expect not is_simple([at(0, 0), at(10, 0)]) and not is_simple([])
}

test "a ring is simple just if each of its edges is clear" (corners: [(Small, Small); 5]) {
  ring = corners.map(((x, y)) => at(x, y))
  expect is_simple(ring) == [0, 1, 2, 3, 4].all(edge => is_edge_clear(ring, edge))
  expect is_simple(ring) == is_simple(ring.reversed())
}

expect twice_area(notched) == 140 and twice_area(notched.reversed()) == -140
expect square_kilometers([at(0, 0), at(0, 9000), at(18_000, 9000), at(18_000, 0)]) == 2.0
expect at(0, 0).meters_to(at(27, 36)) == 5.0
expect nearest(notched, at(6, 5)) == 3 and nearest([], at(0, 0)) is none
