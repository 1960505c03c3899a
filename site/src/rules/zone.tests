import math { tau }
import random
import ../testing/model { is_encircled }

const center = Point { x: 18_000, y: 13_500 }

fn round(middle: Point, meters: F64, handle_count: Size = 6) -> Curve {
  Curve.circle(middle, meters, handle_count) else panic("it fits on the map")
}

fn east(meters: F64) -> Point { center.moved(meters, 0.0) }

fn zone_with(cut_outs: List<Curve>) -> Zone { Zone.checked(round(center, 1000.0, 12), cut_outs) }

test "a new cut-out has six handles, clockwise from due north, and 90 m away" {
  zone = zone_with([]).with_cut_out_round(center)
  offsets = zone.cut_outs[0].handles.map(it => (it.x - center.x, it.y - center.y))
  expect offsets == [(0, -810), (701, -405), (701, 405), (0, 810), (-701, 405), (-701, -405)]
}

test "it's 60 m if that's all that fits, by the boundary or by another cut-out" {
  zone = zone_with([round(center, 90.0)])
  for home in [east(925.0), east(165.0)] {
    expect zone.with_cut_out_round(home).cut_outs[1].handles[0] == Point { ..home, y: 12_960 }
  }

  expect zone.with_cut_out_round(east(950.0)) fails Refusal.not_inside
  expect zone.with_cut_out_round(east(130.0)) fails Refusal.not_apart
  expect zone.with_cut_out_round(east(1200.0)) fails Refusal.not_inside
}

test "a circle isn't squashed to fit on the map, even where the boundary bulges off it" {
  corners = [(0, 0), (36_000, 0), (36_000, 27_000), (0, 27_000)].map(((x, y)) => Point { x, y })
  zone = Zone(Curve.through(corners) else panic("it's a rectangle"))
  expect zone.with_cut_out_round(Point { x: 18_000, y: 600 }).cut_outs[0].handles[0].y == 60
  expect zone.with_cut_out_round(Point { x: 18_000, y: 500 }) fails Refusal.not_a_curve
}

test "there are five cut-outs at most, and each has 12 handles at most" {
  five = zone_with(List.filled_by(5, index => round(east(F64(index - 2) * 300.0), 90.0)))
  north = Point { ..center, y: 9000 }
  expect five.with_cut_out(handles_round(north, 90.0, 6)) fails Refusal.too_many_cut_outs
  expect five.with_cut_out_round(Point { ..center, y: 0 }) fails Refusal.too_many_cut_outs
  expect five.without_cut_out(1).cut_outs == five.cut_outs[..1] + five.cut_outs[2..]
  full = zone_with([round(center, 300.0, 12)])
  expect full.with_curve(
    :cut_out(0),
    full.cut_outs[0].with_span_split(0),
  ) fails Refusal.too_many_cut_out_handles
}

test "no curve may jump past a cut-out, though it would meet none" {
  zone = zone_with([round(center, 90.0), round(east(400.0), 90.0)])
  expect zone.with_curve(:boundary, round(center, 200.0)) fails Refusal.not_inside
  expect zone.with_curve(:cut_out(1), round(east(1500.0), 90.0)) fails Refusal.not_inside
  expect zone.with_curve(:cut_out(0), round(center, 1300.0)) fails Refusal.not_inside
  expect zone.with_curve(:cut_out(0), round(center, 700.0)) fails Refusal.not_apart
  expect zone.with_curve(:cut_out(1), round(center, 55.0)) fails Refusal.not_apart
}

test "two curves may come within a unit of each other, but not touch" {
  zone = zone_with([round(center, 90.0)])
  for (y, is_allowed) in [(11_879, true), (11_880, false)] {
    expect can_have(zone.boundary, zone.cut_outs + [round(Point { ..center, y }, 90.0)])
      == is_allowed
  }
}

// This looks at every corner, by a winding count, where the code looks at one.
test "however handles are pulled about, all of each cut-out stays inside and clear of the others" {
  var rng = random.new(each(0..12))
  var zone = zone_with([-500.0, 0.0, 500.0].map(meters => round(east(meters), 90.0)))
  var accepted_count = 0
  for _ in 0..80 {
    curve_id = zone.curve_ids()[rng.below(4)]
    handle = rng.below(zone.curve(curve_id).handles.size)
    to = zone.curve(curve_id).handles[handle].moved(900.0 * rng.float(), tau * rng.float())
    zone = zone.with_curve(curve_id, zone.curve(curve_id).with_handle_moved(handle, to)) catch _ {
      continue
    }

    accepted_count += 1
    for index, cut_out in zone.cut_outs {
      expect cut_out.outline.all(corner => is_encircled(zone.boundary.outline, corner))
      for other in zone.without_cut_out(index).cut_outs {
        expect not cut_out.outline.any(corner => is_encircled(other.outline, corner))
      }
    }
  }

  expect 10 < accepted_count < 70
}
