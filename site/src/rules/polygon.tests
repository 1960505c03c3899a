import math { tau }
import random
import ./boundary { Boundary }

fn at(x: Int, y: Int) -> Point { Point { x: x * 1000, y: y * 1000 } }

fn home(x: Int, y: Int) -> Home { Home { address: "{x} {y}", place: at(x, y), spot: 0 } }

const square = [at(0, 0), at(10, 0), at(10, 10), at(0, 10)]

fn drafted(corners: [Point], changed_count: Size) -> Draft { Draft { corners, changed_count } }

test "the homes that change sides are listed, whatever the draft says" {
  triangle = drafted([at(0, 0), at(14, 0), at(0, 14)], 0)
  homes = [home(1, 1), home(12, 1), home(9, 9), home(20, 20)]
  polygon = choose([triangle], 3, square, homes) else panic("the triangle is within the limit")
  expect polygon.added == [home(12, 1)] and polygon.dropped == [home(9, 9)]
  expect polygon.corners == [at(0, 14), at(14, 0), at(0, 0)]
}

test "a draft with fewer corners is chosen only if it changes fewer homes" {
  pentagon = square[..] + [at(-1, 5)]
  drafts = [drafted(pentagon, 2), drafted(square, 2), drafted(square[..3], 1)]
  expect best_within(drafts[..2], 5)?.corners.size == 5
  expect best_within(drafts[..2], 4)?.corners.size == 4
  expect best_within(drafts, 5)?.corners.size == 3
}

test "a draft that crosses itself is never exported" {
  expect choose([drafted([at(0, 0), at(9, 9), at(9, 0), at(0, 9)], 0)], 4, square, []) is none
}

test "nor is one that has a home on an edge or at a corner" {
  triangle = drafted([at(0, 0), at(14, 0), at(0, 14)], 0)
  expect choose([triangle], 3, square, [home(1, 1), each(home(7, 7), home(0, 14))]) is none
}

fn grid_of_homes() -> List<Home> { List.filled_by(400, i => home(8 + i % 20, 4 + i / 20)) }

type Radius = Int where 150 <= it <= 1400

fn expect_polygons_for(outline: [Point]) {
  homes = List.filled_by(40, i => home(9 + 3 * (i % 7), 5 + 3 * (i / 7)))
  drafts = draft(outline, homes)
  most = min(outline.size, 80)
  expect drafts.map(it => it.corners.size) == List.filled_by(most - 2, i => most - i)
  for it in drafts { expect is_simple(it.corners) }
  for limit in [3, 4, 9, 80] {
    polygon = choose(drafts, limit, outline, homes) else panic("there's no polygon of {limit}")
    expect polygon.changed_count() == best_within(drafts, limit)?.changed_count
    expect geometry.twice_area(polygon.corners) < 0
  }
}

test "any boundary gets a polygon at every limit" (radii: [Radius; 7]) {
  set_time_limit(120s)
  handles =
    List.filled_by(7, i => at(18, 13).moved(F64(radii[i]), tau * F64(i) / 7.0).kept_on_map())
  expect_polygons_for((Boundary.through(handles) else return).outline)
}

test "so does one that's been pulled all over the map, whichever way it runs" (seed: u16) {
  set_time_limit(120s)
  var rng = random.new(seed)
  var boundary = Boundary.circle(at(18, 13), 1000.0, 3 + rng.below(10)) else panic("it fits")
  for _ in 0..60 {
    (handle, to) = (rng.below(boundary.handles.size), at(rng.below(37), rng.below(28)))
    boundary = boundary.with_handle_moved(handle, to) else continue
  }

  expect_polygons_for(if seed % 2 == 0 { boundary.outline } else { boundary.outline.reversed() })
}

test "so does a narrow spiral, where cutting a corner would often cross the other side" {
  arm = List.filled_by(20, i => (300.0 + 45.0 * F64(i), 0.9 * F64(i)))
  outer = arm.map(((meters, angle)) => at(18, 13).moved(meters + 60.0, angle))
  inner = arm.map(((meters, angle)) => at(18, 13).moved(meters, angle))
  spiral = Boundary.through(outer + inner.reversed()) else panic("it doesn't cross itself")
  expect_polygons_for(spiral.outline)
}

// A point is on an edge if the ends lie in opposite directions from it, or it's at one of them.
fn lies_on(ring: [Point], point: Point) -> Bool {
  for index, from in ring {
    to = ring[(index + 1) % ring.size]
    (ax, ay, bx, by) = (from.x - point.x, from.y - point.y, to.x - point.x, to.y - point.y)
    if ax * by == ay * bx and ax * bx + ay * by <= 0 { return true }
  }

  false
}

type Cell = Int where 0 <= it <= 6

test "no polygon touches a home, even if they stand all along the curve" (
  cells: [(Cell, Cell); 7],
) {
  set_time_limit(120s)
  outline = cells.map(((x, y)) => at(x, y)).sorted_by(corner => at(3, 3).angle_to(corner))
  if not is_simple(outline) { return }
  homes = List.filled_by(49, i => home(i % 7, i / 7))
  drafts = draft(outline, homes)
  for limit in 3..=7 {
    polygon = choose(drafts, limit, outline, homes) else panic("there's no polygon of {limit}")
    expect not homes.any(it => lies_on(polygon.corners, it.place))
  }
}

test "corners leave the curve to keep homes in" {
  outline = (Boundary.circle(at(18, 13), 1000.0, 12) else panic("it fits on the map")).outline
  drafts = draft(outline, grid_of_homes())
  expect fewest_exact(drafts) is some(count) and count <= 24
  polygon = choose(drafts, 6, outline, grid_of_homes()) else panic("there's a hexagon")
  expect polygon.corners.any(corner => not contains(outline, corner))
}
