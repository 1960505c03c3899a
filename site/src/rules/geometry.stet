// Points and rings on the map. Coordinates are whole numbers, so nothing here is ever rounded.
//
// A ring is a list of corners whose last one is joined back to its first.
import json { Json }
import math { tau }

part proofs/geometry

// A unit is a millionth of a degree at the equator, so six decimal places give any point exactly.
pub const units_per_meter = 9.0

pub const map_width = 36_000
pub const map_height = 27_000

// A curve or a polygon may bulge over the edge of the map, but never this far.
const reach = 1_000_000

pub type Coordinate = Int where -reach <= it <= reach

// The origin is the map's top left corner, and y points down.
pub data Point is Json { x: Coordinate, y: Coordinate }

pub fn Point.near(x: F64, y: F64) -> Point {
  Point { x: x.round().to_int_clamped(-reach, reach), y: y.round().to_int_clamped(-reach, reach) }
}

pub fn Point.is_on_map(self) -> Bool { 0 <= @x <= map_width and 0 <= @y <= map_height }

pub fn Point.kept_on_map(self) -> Point {
  claim result.is_on_map()
  claim if @is_on_map() { result == self }

  Point { x: @x.clamp(0, map_width), y: @y.clamp(0, map_height) }
}

pub fn Point.meters_to(self, other: Point) -> F64 {
  claim 0.0 <= result <= 1e6

  // This is Pythagoras's theorem, at 9 units to the meter.
  claim (81.0 * result * result - F64(squared_distance(self, other))).abs() <= 0.1

  (across, down) = (F64(other.x - @x), F64(other.y - @y))
  (across * across + down * down).sqrt() / units_per_meter
}

// The angle is in radians, clockwise from east.
pub fn Point.moved(self, meters: F64, angle: F64) -> Point {
  units = meters * units_per_meter
  Point.near(F64(@x) + units * angle.cos(), F64(@y) + units * angle.sin())
}

// Places on circles around this point. Each circle is turned half a step from the last, to cover
// more directions.
pub fn Point.circles(self, radii_meters: [F64], direction_count: Int) -> List<Point> {
  var places = List<Point>()
  for circle, meters in radii_meters {
    for direction in 0..direction_count {
      places.push(@moved(meters, tau * (F64(direction) + F64(circle) / 2.0) / F64(direction_count)))
    }
  }

  places
}

pub fn Point.angle_to(self, other: Point) -> F64 { F64(other.y - @y).atan2(F64(other.x - @x)) }

pub fn meters_along(path: [Point]) -> F64 {
  var meters = 0.0
  for step in 1..path.size { meters += path[step - 1].meters_to(path[step]) }
  meters
}

// Twice the area of a triangle. It's positive if the corners go clockwise on the map.
pub fn turn(a: Point, b: Point, c: Point) -> Int {
  (b.x - a.x) * (c.y - a.y) - (b.y - a.y) * (c.x - a.x)
}

// How far along each of two edges, as fractions that have the same denominator.
spec data Shares { first: Int, second: Int, whole: Int }

// Whether going the first share of the way from a to b, and the second share of the way from c to
// d, leads to the same point. That point needn't have whole coordinates.
spec fn meet_at(a: Point, b: Point, c: Point, d: Point, shares: Shares) -> Bool {
  Shares { first, second, whole } = shares
  0 < whole
    and 0 <= first <= whole
    and 0 <= second <= whole
    and a.x * (whole - first) + b.x * first == c.x * (whole - second) + d.x * second
    and a.y * (whole - first) + b.y * first == c.y * (whole - second) + d.y * second
}

pub fn is_on_edge(point: Point, from: Point, to: Point) -> Bool {
  min(from.y, to.y) <= point.y <= max(from.y, to.y)
    and min(from.x, to.x) <= point.x <= max(from.x, to.x)
    and turn(from, to, point) == 0
}

// Whether a ray that goes east from the point crosses the edge. A corner that's level with the ray
// counts as above it, so that it isn't counted for both of its edges.
pub fn is_crossed_east_of(point: Point, from: Point, to: Point) -> Bool {
  if (from.y > point.y) == (to.y > point.y) { return false }
  if to.y > from.y { turn(from, to, point) > 0 } else { turn(from, to, point) < 0 }
}

pub fn corner_after(ring: [Point], index: Int) -> Point {
  require 0 <= index < ring.size

  ring[if index + 1 == ring.size { 0 } else { index + 1 }]
}

pub fn corner_before(ring: [Point], index: Int) -> Point {
  require 0 <= index < ring.size

  ring[if index == 0 { ring.size - 1 } else { index - 1 }]
}

spec fn is_on_ring_at(ring: [Point], edge: Int, point: Point) -> Bool {
  opaque

  0 <= edge < ring.size and any shares: Shares {
    meet_at(ring[edge], ring[(edge + 1) % ring.size], point, point, shares)
  }
}

pub spec fn is_on_ring(ring: [Point], point: Point) -> Bool {
  any edge in 0..ring.size { is_on_ring_at(ring, edge, point) }
}

pub fn touches(ring: [Point], point: Point) -> Bool {
  claim result == is_on_ring(ring, point)

  for index, from in ring {
    invariant every edge in 0..index { not is_on_ring_at(ring, edge, point) }

    proof edge_is_judged(ring, index, point)
    if is_on_edge(point, from, corner_after(ring, index)) { return true }
  }

  false
}

// Whether the edge goes south from the point's level, and is east of the point at that level.
spec fn passes_east_of(ring: [Point], edge: Int, point: Point) -> Bool {
  opaque

  if not (0 <= edge < ring.size) { return false }
  (from, to) = (ring[edge], ring[(edge + 1) % ring.size])
  (top, bottom) = if from.y <= to.y { (from, to) } else { (to, from) }
  top.y <= point.y < bottom.y
    and top.x * (bottom.y - point.y) + bottom.x * (point.y - top.y) > point.x * (bottom.y - top.y)
}

// A point that's right on the ring is inside it. Any other follows the even-odd rule.
pub fn contains(ring: [Point], point: Point) -> Bool {
  claim result
    == (is_on_ring(ring, point)
      or range_list(0, ring.size).count(edge => passes_east_of(ring, edge, point)) % 2 == 1)

  var is_inside = false
  for index, from in ring {
    invariant every edge in 0..index { not is_on_ring_at(ring, edge, point) }
    invariant is_inside
      == (range_list(0, index).count(edge => passes_east_of(ring, edge, point)) % 2 == 1)

    to = corner_after(ring, index)
    proof edge_is_judged(ring, index, point)
    if is_on_edge(point, from, to) { return true }
    if is_crossed_east_of(point, from, to) { is_inside = not is_inside }
  }

  is_inside
}

// Whether the edge from a to b shares any point with the edge from c to d.
fn edges_meet(a: Point, b: Point, c: Point, d: Point) -> Bool {
  if max(a.x, b.x) < min(c.x, d.x) or max(c.x, d.x) < min(a.x, b.x) { return false }
  if max(a.y, b.y) < min(c.y, d.y) or max(c.y, d.y) < min(a.y, b.y) { return false }
  straddles(a, b, c, d) and straddles(c, d, a, b)
}

// Whether the edge from c to d reaches the line that goes through a and b.
fn straddles(a: Point, b: Point, c: Point, d: Point) -> Bool {
  (first, second) = (turn(a, b, c), turn(a, b, d))
  min(first, second) <= 0 <= max(first, second)
}

// Whether two edges of a ring share more than the corner that joins them, if there is one.
fn edges_clash(ring: [Point], first: Int, second: Int) -> Bool {
  require 0 <= first < second < ring.size

  (a, b) = (ring[first], corner_after(ring, first))
  (c, d) = (ring[second], corner_after(ring, second))
  if second == first + 1 { return is_on_edge(d, a, b) or is_on_edge(a, c, d) }
  if first == 0 and second == ring.size - 1 { return is_on_edge(c, a, b) or is_on_edge(b, c, d) }
  edges_meet(a, b, c, d)
}

// Whether the edge that starts at this corner keeps clear of all the ring's other edges.
pub fn is_edge_clear(ring: [Point], edge: Int) -> Bool {
  require 0 <= edge < ring.size

  for other in 0..ring.size {
    if other != edge and edges_clash(ring, min(edge, other), max(edge, other)) { return false }
  }

  true
}

// No two edges share a point, apart from the corner where one ends and the next begins.
pub spec fn never_meets_itself(ring: [Point]) -> Bool {
  every second in 0..ring.size {
    every first in 0..second { meet_only_at_joint(ring, first, second) }
  }
}

spec fn meet_only_at_joint(ring: [Point], first: Int, second: Int) -> Bool {
  opaque

  require 0 <= first < second < ring.size

  last = ring.size - 1
  end = if second == last { ring[0] } else { ring[second + 1] }
  every shares: Shares {
    if meet_at(ring[first], ring[first + 1], ring[second], end, shares) {
      if second == first + 1 {
        shares.first == shares.whole and shares.second == 0
      } else {
        first == 0 and second == last and shares.first == 0 and shares.second == shares.whole
      }
    }
  }
}

// Whether the ring encloses an area, and never crosses or touches itself.
pub fn is_simple(ring: [Point]) -> Bool {
  claim result == (ring.size >= 3 and never_meets_itself(ring))

  for second in 0..ring.size {
    for first in 0..second {
      proof clash_is_meeting(ring, first, second)
      if edges_clash(ring, first, second) { return false }
    }
  }

  ring.size >= 3
}

// Some edge of one ring shares a point with some edge of the other.
pub spec fn share_a_point(ring: [Point], other: [Point]) -> Bool {
  any edge in 0..ring.size {
    any other_edge in 0..other.size { share_a_point_at(ring, edge, other, other_edge) }
  }
}

spec fn share_a_point_at(ring: [Point], edge: Int, other: [Point], other_edge: Int) -> Bool {
  opaque

  0 <= edge < ring.size and 0 <= other_edge < other.size and any shares: Shares {
    meet_at(
      ring[edge],
      ring[(edge + 1) % ring.size],
      other[other_edge],
      other[(other_edge + 1) % other.size],
      shares,
    )
  }
}

// It's quickest if `other` is the smaller, since edges outside the box around it are passed over.
pub fn rings_meet(ring: [Point], other: [Point]) -> Bool {
  claim result == share_a_point(ring, other)

  (least, most) = box_around(other)
  for edge, a in ring {
    b = corner_after(ring, edge)
    prove every other_edge in 0..other.size {
      share_a_point_at(ring, edge, other, other_edge)
        == edges_meet(a, b, other[other_edge], corner_after(other, other_edge))
    } by {
      edge_pair_is_judged(ring, edge, other, other_edge)
    }

    if max(a.x, b.x) < least.x or most.x < min(a.x, b.x) { continue }
    if max(a.y, b.y) < least.y or most.y < min(a.y, b.y) { continue }
    for other_edge, c in other {
      if edges_meet(a, b, c, corner_after(other, other_edge)) { return true }
    }
  }

  false
}

// The top left and bottom right corners of a box that has all of these points in it.
fn box_around(points: [Point]) -> (Point, Point) {
  claim every it in points {
    result.0.x <= it.x <= result.1.x and result.0.y <= it.y <= result.1.y
  }

  var least = Point { x: reach, y: reach }, most = Point { x: -reach, y: -reach }
  for it in points {
    least = Point { x: min(least.x, it.x), y: min(least.y, it.y) }
    most = Point { x: max(most.x, it.x), y: max(most.y, it.y) }
  }

  (least, most)
}

// Twice the area of a simple ring. It's positive if the corners go clockwise on the map.
pub fn twice_area(ring: [Point]) -> Int {
  var total = 0
  for index, from in ring {
    total += turn(Point { x: 0, y: 0 }, from, corner_after(ring, index))
  }

  total
}

pub fn square_kilometers(ring: [Point]) -> F64 {
  F64(twice_area(ring).abs()) / 2.0 / (units_per_meter * units_per_meter) / 1_000_000.0
}

// The position of the point that's nearest to `target`.
pub fn nearest(points: [Point], target: Point) -> Int? {
  claim (result is none) == points.is_empty()
  claim if result is some(best) {
    0 <= best < points.size and every point in points { not is_nearer(point, points[best], target) }
  }

  var best: Int? = none, least = 0
  for index, point in points {
    (across, down) = (target.x - point.x, target.y - point.y)
    squared = across * across + down * down
    if best is none or squared < least { (best, least) = (index, squared) }
  }

  best
}

pub spec fn is_nearer(point: Point, rival: Point, target: Point) -> Bool {
  squared_distance(point, target) < squared_distance(rival, target)
}

pub spec fn squared_distance(a: Point, b: Point) -> Int {
  (b.x - a.x) * (b.x - a.x) + (b.y - a.y) * (b.y - a.y)
}
