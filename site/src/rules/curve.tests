import json

fn at(x: Int, y: Int) -> Point { Point { x: x * 1000, y: y * 1000 } }

fn square() -> Curve {
  Curve.through([at(10, 10), at(20, 10), at(20, 20), at(10, 20)]) else panic("it's a square")
}

test "the curve passes through each handle, and bulges between them" {
  curve = square()
  for index, handle in curve.handles { expect curve.outline[index * 16] == handle }
  expect curve.middle_of(0) == Point { x: 15_000, y: 8750 }
  expect curve.middle_of(1) == Point { x: 21_250, y: 15_000 }
}

type Across = Int where 0 <= it <= 36_000
type Down = Int where 0 <= it <= 27_000

test "the curve goes through its handles, wherever they are" (places: [(Across, Down); 5]) {
  handles = places.map(((x, y)) => Point { x, y })
  outline = spline.trace(handles)
  expect List.filled_by(5, index => outline[index * 16]) == handles
}

test "the curve has no kink at a handle, even between a short span and a long one" {
  curve = Curve.through([at(5, 5), at(9, 4), at(30, 10), at(20, 20), at(6, 12)])
    else panic("it doesn't cross itself")
  for index, point in curve.outline {
    arriving = geometry.corner_before(curve.outline, index).angle_to(point)
    leaving = point.angle_to(geometry.corner_after(curve.outline, index))
    expect (leaving - arriving).cos() > 0.9
  }
}

test "a circle is round" {
  curve = Curve.circle(at(18, 13), 1000.0, 12) else panic("it fits on the map")
  expect curve.outline.all(point => 995.0 < point.meters_to(at(18, 13)) < 1001.0)
}

test "a handle can't be pulled across the curve or onto its neighbor" {
  expect square().with_handle_moved(0, at(25, 15)) is none
  expect square().with_handle_moved(0, at(20, 10)) is none
  expect square().with_handle_moved(0, at(13, 13)) is not none
}

test "neighbors may be 50 m apart and no less, including the last and the first" {
  start = each(0..5)
  for gap in [449, 450] {
    handles = [at(10, 10), Point { x: 10_000 + gap, y: 10_000 }, at(20, 14), at(12, 20), at(3, 14)]
    expect (Curve.through(handles[start..] + handles[..start]) is none) == (gap == 449)
  }
}

test "a handle that's pulled off the map stops at its edge" {
  expect square().with_handle_moved(0, at(-5, 3))?.handles[0] == at(0, 3)
}

test "a span is split at its middle, including the one that closes the ring" {
  split = square().with_span_split(3) else panic("there's room for a handle")
  expect split.handles == square().handles + [Point { x: 8750, y: 15_000 }]
}

test "a handle can't be removed if the rest would cross" {
  hook = Curve.through([at(5, 5), at(30, 5), at(30, 22), at(24, 22), at(24, 11), at(5, 11)])
    else panic("it doesn't cross itself")
  expect hook.without_handle(1) is none and hook.without_handle(4) is not none
}

test "there are from 3 to 40 handles" {
  triangle = square().without_handle(1) else panic("three handles are enough")
  expect triangle.without_handle(0) is none
  full = Curve.circle(at(18, 13), 1000.0, 40) else panic("it fits on the map")
  expect full.with_span_split(0) is none
}

test "a saved curve reads back, unless it's tangled" {
  expect json.try_decode<Curve>(json.encode(square())) == square()
  tangled = [at(10, 10), at(20, 20), at(20, 10), at(10, 20)]
  expect json.try_decode<Curve>(json.encode(tangled)) is none
}
