import math { pi }

fn at(x: Coordinate, y: Coordinate) -> Point { Point { x, y } }

// A square with a notch cut into its bottom edge.
const notched = [at(0, 0), at(10, 0), at(10, 10), at(5, 4), at(0, 10)]

test "a ring contains what's inside it or on it, and not what's in its notch" {
  expect contains(notched, at(5, 2)) and contains(notched, at(1, 8))
  expect contains(notched, at(10, 5)) and contains(notched, at(5, 0))
  expect contains(notched, at(5, 4)) and contains(notched, at(0, 10))
  expect not contains(notched, at(5, 5)) and not contains(notched, at(11, 5))
}

test "a point that's level with a corner is on the right side" {
  expect contains(notched, at(2, 4)) and contains(notched, at(8, 4))
  expect not contains(notched, at(-1, 4)) and not contains(notched, at(-1, 0))
  expect not contains(notched, at(-1, 10)) and not contains(notched, at(5, 10))
}

// On so small a grid, points often fall on edges and in line with corners.
type Small = Int where 0 <= it <= 6

// This model uses no ray. It adds up the angles that the edges fill, as seen from the point.
fn winds_around(ring: [Point], point: Point) -> Bool {
  var angle = 0.0
  for index, from in ring {
    to = ring[(index + 1) % ring.size]
    (ax, ay, bx, by) = (from.x - point.x, from.y - point.y, to.x - point.x, to.y - point.y)
    (cross, dot) = (ax * by - ay * bx, ax * bx + ay * by)
    if cross == 0 and dot <= 0 { return true }
    angle += F64(cross).atan2(F64(dot))
  }

  (angle.abs() / (2.0 * pi)).round().to_int_clamped(0, 1000) % 2 == 1
}

test "containment agrees with the winding of the ring" (corners: List<(Small, Small)>) {
  ring = corners.map(((x, y)) => at(x, y))
  for x in 0..=6 {
    for y in 0..=6 {
      expect contains(ring, at(x, y)) == winds_around(ring, at(x, y))
    }
  }
}

test "a ring isn't simple if it crosses, touches or doubles back on itself" {
  expect is_simple(notched) and is_simple([at(0, 0), at(5, 0), at(10, 0), at(5, 5)])
  expect not is_simple([at(0, 0), at(10, 10), at(10, 0), at(0, 10)])
  expect not is_simple([at(0, 0), at(10, 0), at(10, 10), at(5, 0), at(0, 10)])
  expect not is_simple([at(0, 0), at(10, 0), at(5, 0)])
  expect not is_simple([at(0, 0), at(10, 0), at(10, 0), at(5, 5)])
  expect not is_simple([at(0, 0), at(10, 0)]) and not is_simple([])
}

test "a ring isn't simple if a corner touches an upright or a level edge, from either side" {
  touching = [at(0, 0), at(0, 10), at(10, 10), at(0, 5), at(10, 0)]
  (is_mirrored, is_transposed, start) = (each(false, true), each(false, true), each(0..5))
  ring = (touching[start..] + touching[..start]).map(it => {
    x = if is_mirrored { -it.x } else { it.x }
    if is_transposed { at(it.y, x) } else { at(x, it.y) }
  })

  expect not is_simple(ring) and not is_simple(ring.reversed())
}

// The points of an edge whose coordinates are whole numbers.
fn whole_points(from: Point, to: Point) -> List<Point> {
  (across, down) = (to.x - from.x, to.y - from.y)
  steps = max(across.abs(), down.abs())
  List
    .filled_by(steps + 1, step => step)
    .filter(step => across * step % steps == 0 and down * step % steps == 0)
    .map(step => at(from.x + across * step / steps, from.y + down * step / steps))
}

// This model shares nothing with the code. It solves for the point where two edges' lines meet, and
// if they're parallel, it counts the whole points that are on both.
fn shared_point_count(a: Point, b: Point, c: Point, d: Point) -> Int {
  whole = (b.x - a.x) * (d.y - c.y) - (b.y - a.y) * (d.x - c.x)
  if whole == 0 {
    return whole_points(a, b).count(it => whole_points(c, d).has(it))
  }

  along_first = F64((c.x - a.x) * (d.y - c.y) - (c.y - a.y) * (d.x - c.x)) / F64(whole)
  along_second = F64((c.x - a.x) * (b.y - a.y) - (c.y - a.y) * (b.x - a.x)) / F64(whole)
  if 0.0 <= along_first <= 1.0 and 0.0 <= along_second <= 1.0 { 1 } else { 0 }
}

fn passes_no_point_twice(ring: [Point]) -> Bool {
  if ring.size < 3 or Set.of(ring).size < ring.size { return false }
  closed = ring + [ring[0]]
  for second in 0..ring.size {
    for first in 0..second {
      joint_count = if second - first == 1 or second - first == ring.size - 1 { 1 } else { 0 }
      shared =
        shared_point_count(closed[first], closed[first + 1], closed[second], closed[second + 1])
      if shared != joint_count { return false }
    }
  }

  true
}

test "every small ring is simple just if it passes no point twice" {
  set_time_limit(120s)
  (side, corner_count) = each((5, 3), (4, 4), (3, 5))
  cells = side * side
  var simple_count = 0
  for number in 0..cells.pow(corner_count) {
    ring = List.filled_by(corner_count, corner => {
      cell = number / cells.pow(corner) % cells
      at(cell % side, cell / side)
    })

    expect is_simple(ring) == passes_no_point_twice(ring)
    if is_simple(ring) { simple_count += 1 }
  }

  expect simple_count > 1000
}

test "a longer ring is simple just if it passes no point twice" (corners: [(Small, Small); 8]) {
  // Corners in a random order nearly always cross. In order around the middle, they often touch.
  ring = corners.map(((x, y)) => at(x, y)).sorted_by(corner => at(3, 3).angle_to(corner))
  expect is_simple(ring) == passes_no_point_twice(ring)
}

test "a ring is simple just if each of its edges is clear" (corners: [(Small, Small); 5]) {
  ring = corners.map(((x, y)) => at(x, y))
  expect is_simple(ring) == [0, 1, 2, 3, 4].all(edge => is_edge_clear(ring, edge))
  expect is_simple(ring) == is_simple(ring.reversed())
}

expect twice_area(notched) == 140 and twice_area(notched.reversed()) == -140
expect square_kilometers([at(0, 0), at(0, 9000), at(18_000, 9000), at(18_000, 0)]) == 2.0
expect at(0, 0).meters_to(at(27, 36)) == 5.0
expect nearest(notched, at(6, 5)) == 3 and nearest([], at(0, 0)) is none
expect nearest([at(9, 9), at(3, 4), at(-5, 0)], at(0, 0)) == 1

type Shift = Int where -7 <= it <= 7

test "two rings meet just if some pair of their edges shares a point" (
  first: [(Small, Small); 3],
  second: [(Small, Small); 3],
  shift: (Shift, Shift),
) {
  (ring, other) =
    (first.map(((x, y)) => at(x, y)), second.map(((x, y)) => at(x + shift.0, y + shift.1)))
  if Set.of(ring).size < 3 or Set.of(other).size < 3 { return }
  is_shared = [0, 1, 2].any(
    i => [0, 1, 2].any(
      j => shared_point_count(ring[i], ring[(i + 1) % 3], other[j], other[(j + 1) % 3]) > 0
    )
  )
  expect rings_meet(ring, other) == is_shared and rings_meet(other, ring) == is_shared
}
