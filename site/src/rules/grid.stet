// The points that can be written with a number of decimal places. A unit of the map is a millionth
// of a degree, so with six that's all of them.
import ./geometry { Point, map_height }
import ./region { Region }

pub type DecimalPlaces = Int where 4 <= it <= 6

// A step in the last place, in units of the map.
pub table step_of(decimals: DecimalPlaces) -> Int {
  4 => 100
  5 => 10
  6 => 1
}

// The map's height is a whole number of steps, so y is one just if the latitude is.
pub fn has_point(point: Point, decimals: DecimalPlaces) -> Bool {
  point.x % step_of(decimals) == 0 and point.y % step_of(decimals) == 0
}

pub fn has_corners(region: Region, decimals: DecimalPlaces) -> Bool {
  region.outer.all(corner => has_point(corner, decimals))
    and region.holes.all(hole => hole.all(corner => has_point(corner, decimals)))
}

// The steps are written out again, so that a slip in the table would be noticed.
spec fn is_rounding_of(rounded: Int, exact: Int, decimals: DecimalPlaces) -> Bool {
  step = if decimals == 4 { 100 } else if decimals == 5 { 10 } else { 1 }
  twice_error = 2 * (rounded - exact).abs()
  rounded % step == 0
    and (twice_error < step or (twice_error == step and rounded.abs() > exact.abs()))
}

fn round(millionths: Int, decimals: DecimalPlaces) -> Int {
  step = step_of(decimals)
  size = (millionths.abs() + step / 2) / step * step
  if millionths < 0 { -size } else { size }
}

// A half goes away from 0°, 0°, which is the map's bottom left corner.
pub fn nearest(point: Point, decimals: DecimalPlaces) -> Point {
  claim is_rounding_of(result.x, point.x, decimals)
  claim is_rounding_of(27_000 - result.y, 27_000 - point.y, decimals)

  Point { x: round(point.x, decimals), y: map_height - round(map_height - point.y, decimals) }
}
