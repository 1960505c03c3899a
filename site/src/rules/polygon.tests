import math { tau }
import random
import ../testing/model { is_encircled, lies_on }
import ./curve { Curve, handles_round }
import ./drafting { draft }
import ./geometry { Point, contains, is_simple }
import ./tradeoff { changed_counts, fewest_exact }
import ./zone { Zone }

pub fn at(x: Int, y: Int) -> Point { Point { x: x * 1000, y: y * 1000 } }

fn home(x: Int, y: Int) -> Home { Home { address: "{x} {y}", place: at(x, y), spot: 0 } }

pub const square = [at(0, 0), at(10, 0), at(10, 10), at(0, 10)]

pub fn solid(outer: [Point]) -> Region { Region { outer } }

pub fn drafted(corners: [Point], changed_count: Size) -> Draft {
  Draft { region: solid(corners), changed_count }
}

test "the homes that change sides are listed, whatever the draft says" {
  triangle = drafted([at(0, 0), at(14, 0), at(0, 14)], 0)
  homes = [home(1, 1), home(12, 1), home(9, 9), home(20, 20)]
  polygon =
    choose([triangle], 3, 6, solid(square), homes) else panic("the triangle is within the limit")
  expect polygon.added == [home(12, 1)] and polygon.dropped == [home(9, 9)]
  expect polygon.region.outer == [at(0, 14), at(14, 0), at(0, 0)]
}

test "a draft with fewer corners is chosen only if it changes fewer homes" {
  pentagon = square[..] + [at(-1, 5)]
  drafts = [drafted(pentagon, 2), drafted(square, 2), drafted(square[..3], 1)]
  expect best_within(drafts[..2], 5)?.region.outer.size == 5
  expect best_within(drafts[..2], 4)?.region.outer.size == 4
  expect best_within(drafts, 5)?.region.outer.size == 3
}

test "a draft that crosses itself is never exported" {
  expect choose([drafted([at(0, 0), at(9, 9), at(9, 0), at(0, 9)], 0)], 4, 6, solid(square), [])
    is none
}

test "nor is one that has a home on an edge or at a corner" {
  triangle = drafted([at(0, 0), at(14, 0), at(0, 14)], 0)
  expect choose([triangle], 3, 6, solid(square), [home(1, 1), each(home(7, 7), home(0, 14))])
    is none
}

fn grid_of_homes() -> List<Home> { List.filled_by(400, i => home(8 + i % 20, 4 + i / 20)) }

type Radius = Int where 150 <= it <= 1400

fn expect_polygons_for(outline: [Point]) {
  homes = List.filled_by(40, i => home(9 + 3 * (i % 7), 5 + 3 * (i / 7)))
  drafts = draft(solid(outline), homes)
  most = min(outline.size, 80)
  expect drafts.map(it => it.region.outer.size) == List.filled_by(most - 2, i => most - i)
  for it in drafts { expect is_simple(it.region.outer) }
  for limit in [3, 4, 9, 80] {
    polygon =
      choose(drafts, limit, 6, solid(outline), homes) else panic("there's no polygon of {limit}")
    expect polygon.changed_count() == best_within(drafts, limit)?.changed_count
    expect geometry.twice_area(polygon.region.outer) < 0
  }
}

test "any boundary gets a polygon at every limit" (radii: [Radius; 7]) {
  set_time_limit(120s)
  handles =
    List.filled_by(7, i => at(18, 13).moved(F64(radii[i]), tau * F64(i) / 7.0).kept_on_map())
  expect_polygons_for((Curve.through(handles) else return).outline)
}

test "so does one that's been pulled all over the map, whichever way it runs" (seed: u16) {
  set_time_limit(120s)
  var rng = random.new(seed)
  var boundary = Curve.circle(at(18, 13), 1000.0, 3 + rng.below(10)) else panic("it fits")
  for _ in 0..60 {
    (handle, to) = (rng.below(boundary.handles.size), at(rng.below(37), rng.below(28)))
    boundary = boundary.with_handle_moved(handle, to) else continue
  }

  expect_polygons_for(if seed % 2 == 0 { boundary.outline } else { boundary.outline.reversed() })
}

test "so does a narrow spiral, where cutting a corner would often cross the other side" {
  arm = List.filled_by(20, i => (300.0 + 45.0 * F64(i), 0.9 * F64(i)))
  outer = arm.map(((meters, angle)) => at(18, 13).moved(meters + 60.0, angle))
  inner = arm.map(((meters, angle)) => at(18, 13).moved(meters, angle))
  spiral = Curve.through(outer + inner.reversed()) else panic("it doesn't cross itself")
  expect_polygons_for(spiral.outline)
}

type Cell = Int where 0 <= it <= 6

test "no polygon touches a home, even if they stand all along the curve" (
  cells: [(Cell, Cell); 7],
) {
  set_time_limit(120s)
  outline = cells.map(((x, y)) => at(x, y)).sorted_by(corner => at(3, 3).angle_to(corner))
  if not is_simple(outline) { return }
  homes = List.filled_by(49, i => home(i % 7, i / 7))
  drafts = draft(solid(outline), homes)
  for limit in 3..=7 {
    polygon =
      choose(drafts, limit, 6, solid(outline), homes) else panic("there's no polygon of {limit}")
    expect not homes.any(it => lies_on(polygon.region.outer, it.place))
  }
}

test "corners leave the curve to keep homes in" {
  outline = (Curve.circle(at(18, 13), 1000.0, 12) else panic("it fits on the map")).outline
  drafts = draft(solid(outline), grid_of_homes())
  expect fewest_exact(changed_counts(drafts, 6, solid(outline), grid_of_homes())) is some(count)
    and count <= 24
  polygon = choose(drafts, 6, 6, solid(outline), grid_of_homes()) else panic("there's a hexagon")
  expect polygon.region.outer.any(corner => not contains(outline, corner))
}

fn triangle_at(x: Int, y: Int) -> List<Point> { [at(x, y), at(x + 3, y), at(x, y + 3)] }

test "a hole's corners count toward the limit, and its homes are compared with the zone's" {
  zone = Region { outer: square, holes: [[at(1, 1), at(6, 1), at(1, 6)]] }
  holed = Draft {
    region: Region { outer: square, holes: [triangle_at(5, 5).reversed()] },
    changed_count: 0,
  }

  homes = [home(2, 2), home(6, 6), home(9, 9)]
  expect choose([holed], 6, 6, zone, homes) is none
  polygon = choose([holed], 7, 6, zone, homes) else panic("it's within the limit")
  expect polygon.added == [home(2, 2)] and polygon.dropped == [home(6, 6)]
  expect polygon.region.holes == [triangle_at(5, 5)]
}

test "a hole is never exported if it's tangled, out of place, on a home or one too many" {
  zone = Region { outer: square, holes: [triangle_at(1, 1), triangle_at(6, 1)] }
  (others, is_fit) = each(
    ([triangle_at(6, 1)].list(), true),
    ([[at(6, 1), at(9, 4), at(9, 1), at(6, 4)].list()].list(), false),
    ([triangle_at(7, 1)].list(), false),
    ([triangle_at(12, 1)].list(), false),
    ([triangle_at(4, 1)].list(), false),
    ([triangle_at(6, 6)].list(), false),
    ([triangle_at(6, 1), triangle_at(1, 6)].list(), false),
  )
  region = Region { outer: square, holes: [triangle_at(1, 1)] + others }
  expect (choose([Draft { region, changed_count: 0 }], 80, 6, zone, [home(7, 6)]) is not none)
    == is_fit
}

// The cut-outs are often large, and near the boundary or each other.
pub fn pulled_about(seed: Int) -> Zone {
  var rng = random.new(seed)
  var zone = Zone(Curve.circle(at(18, 13), 1000.0, 3 + rng.below(6)) else panic("it fits"))
  for _ in 0..150 {
    (meters, angle) = (1000.0 * rng.float(), tau * rng.float())
    curve_id = zone.curve_ids()[rng.below(zone.curve_ids().size)]
    handle = rng.below(zone.curve(curve_id).handles.size)
    moved = zone.curve(curve_id).handles[handle].moved(meters / 2.0, angle)
    zone = (if rng.below(4) == 0 {
      zone.with_cut_out(handles_round(at(18, 13).moved(meters, angle), 90.0, 4))
    } else {
      zone.with_curve(curve_id, zone.curve(curve_id).with_handle_moved(handle, moved))
    }) catch _ {
      continue
    }
  }

  zone
}

test "a zone with cut-outs gets a polygon at every limit, with its holes in their places" {
  set_time_limit(120s)
  zone = pulled_about(each(0..10)).region()
  expect zone.holes.size >= 2

  // Some of the homes stand right on the curves.
  places = List.filled_by(80, i => at(9 + 2 * (i % 10), 5 + 2 * (i / 10)))
    + zone.rings().flat_map(ring => ring.chunks(24).map(chunk => chunk[0]))
  homes = places.map(place => Home { address: "{place.x} {place.y}", place, spot: 0 })
  drafts = draft(zone, homes)
  for limit in 3..=80 {
    polygon = choose(drafts, limit, 6, zone, homes) else panic("there's no polygon of {limit}")
    Region { outer, holes } = polygon.region
    expect polygon.changed_count() == best_within(drafts, limit)?.changed_count
    expect twice_area(outer) < 0 and holes.all(hole => twice_area(hole) > 0)
    for index, hole in holes {
      others = holes[..index] + holes[index + 1..]
      expect hole.all(
        it => is_encircled(outer, it) and not others.any(other => is_encircled(other, it))
      )
      expect not places.any(place => lies_on(hole, place))
    }
  }
}

test "a cut-out with no homes in it keeps its hole while there are corners to spare" {
  zone = Region { outer: square, holes: [triangle_at(1, 1), triangle_at(5, 5)] }
  homes = [home(6, 6), home(9, 1), home(1, 9), home(9, 9)]
  drafts = draft(zone, homes)
  expect choose(drafts, 10, 6, zone, homes)?.region.holes == zone.holes
  expect choose(drafts, 7, 6, zone, homes)?.region.holes == zone.holes[1..]
}
