// A ring with holes in it. Both the zone and the exported polygon are regions.
import ./geometry { Point, contains, is_on_ring, rings_meet, share_a_point, touches }

pub data Region { outer: List<Point>, holes: List<List<Point>> = [] }

pub fn Region.rings(self) -> List<List<Point>> { [@outer] + @holes }

pub fn Region.corner_count(self) -> Int { @outer.size + @holes.sum(hole => hole.size) }

// The same count for claims, where it can't overflow.
pub spec fn Region.all_corners(self) -> Int { @outer.size + @holes.sum(hole => hole.size) }

// A point that's right on a hole's ring is still in the region.
pub fn Region.includes(self, point: Point) -> Bool {
  claim result
    == (contains(@outer, point)
      and every hole in @holes { is_on_ring(hole, point) or not contains(hole, point) })

  contains(@outer, point) and not @holes.any(hole => keeps_out(hole, point))
}

pub fn keeps_out(hole: [Point], point: Point) -> Bool {
  contains(hole, point) and not touches(hole, point)
}

pub fn Region.touches(self, point: Point) -> Bool {
  claim result == (is_on_ring(@outer, point) or any hole in @holes { is_on_ring(hole, point) })

  touches(@outer, point) or @holes.any(hole => touches(hole, point))
}

pub fn Region.square_kilometers(self) -> F64 {
  var area = geometry.square_kilometers(@outer)
  for hole in @holes { area -= geometry.square_kilometers(hole) }
  area
}

// A ring that never meets another is all on one side of it, so any one corner tells which.
pub fn lies_inside(hole: [Point], outer: [Point]) -> Bool {
  claim result == (starts_inside(hole, outer) and not share_a_point(outer, hole))

  starts_inside(hole, outer) and not rings_meet(outer, hole)
}

pub fn lie_apart(a: [Point], b: [Point]) -> Bool {
  claim result == not (starts_inside(a, b) or starts_inside(b, a) or share_a_point(a, b))

  not (starts_inside(a, b) or starts_inside(b, a) or rings_meet(a, b))
}

fn starts_inside(ring: [Point], other: [Point]) -> Bool {
  ring.first() is some(corner) and contains(other, corner)
}

pub fn Region.has_holes_inside(self) -> Bool {
  claim result == every hole in @holes { lies_inside(hole, @outer) }

  @holes.all(hole => lies_inside(hole, @outer))
}

pub fn Region.has_holes_apart(self) -> Bool {
  claim result == every later in 0..@holes.size {
    every earlier in 0..later { lie_apart(@holes[earlier], @holes[later]) }
  }

  for later in 0..@holes.size {
    for earlier in 0..later {
      if not lie_apart(@holes[earlier], @holes[later]) { return false }
    }
  }

  true
}
