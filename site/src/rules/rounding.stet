// Rounds a draft's corners to a number of decimal places, without making it unfit to export.
import ../town/town { Home }
import ./corner_limit { CornerLimit }
import ./drafting { Draft, best_within }
import ./export_check { can_export, is_fit_to_export }
import ./geometry { Point }
import ./grid { DecimalPlaces }
import ./region { Region }
import ./rings { Corner, Rings }

// The best draft, with its corners rounded. They go to the nearest points unless that would make it
// unfit to export, and a draft that can't be rounded at all gives way to one with fewer corners.
pub fn round_best(
  drafts: [Draft],
  limit: CornerLimit,
  decimals: DecimalPlaces,
  zone: Region,
  homes: [Home],
) -> Region? {
  claim if result is some(region) {
    region.all_corners() <= limit and grid.has_corners(region, decimals)
  }

  spec is_plain = best_within(drafts, limit) is some(first)
    and (grid.has_corners(first.region, decimals)
      or is_fit_to_export(rounded(first.region, decimals), zone, homes))
  claim if is_plain and best_within(drafts, limit) is some(first) {
    result
      == if grid.has_corners(first.region, decimals) {
        first.region
      } else {
        rounded(first.region, decimals)
      }
  }

  var most: CornerLimit = limit
  loop {
    invariant most <= limit and (most == limit or not is_plain)

    best = (try best_within(drafts, most)).region
    corner_count = best.corner_count()
    if grid.has_corners(best, decimals) { return best }
    nearest = rounded(best, decimals)
    if can_export(nearest, zone, homes) { return nearest }
    careful = round_with_care(best, homes.map(home => home.place), decimals)
    if careful is some(region)
        and region.corner_count() <= limit
        and grid.has_corners(region, decimals) {
      return region
    }

    most = try CornerLimit.of(corner_count - 1)
  }
}

// The rings that this gives may be flat, tangled or touching.
pub fn rounded(region: Region, decimals: DecimalPlaces) -> Region {
  claim result.outer == rounded_ring(region.outer, decimals)
  claim result.holes == region.holes.map(hole => rounded_ring(hole, decimals))
  claim grid.has_corners(result, decimals) and result.all_corners() <= region.all_corners()

  Region {
    outer: rounded_ring(region.outer, decimals),
    holes: region.holes.map(hole => rounded_ring(hole, decimals)),
  }
}

// Neighbors that round to the same point become one corner, since an edge needs a length.
fn rounded_ring(ring: [Point], decimals: DecimalPlaces) -> List<Point> {
  spec places = ring.map(corner => grid.nearest(corner, decimals))
  claim result.size <= ring.size
  claim (every it in result { places.has(it) }) and every it in places { result.has(it) }
  claim if (every i in 1..places.size { places[i - 1] != places[i] })
      and places.first() != places.last() {
    result == places
  }

  var corners = List<Point>()
  for corner in ring {
    place = grid.nearest(corner, decimals)
    if corners.last() != place { corners.push(place) }
  }

  if corners.size > 1 and corners.last() == corners.first() { _ = corners.pop() }
  corners
}

// Rounds a polygon one corner at a time, so that it never tangles or touches a home. A corner gets
// a worse choice of place only when no corner can have a better one. It's none if one has no place.
fn round_with_care(polygon: Region, homes: [Point], decimals: DecimalPlaces) -> Region? {
  var rings = Rings(polygon)
  var choice = 0
  while choice < choice_count {
    // Going backward, a corner that's cut doesn't renumber those that are still to come.
    waiting =
      rings.corners().filter(it => not grid.has_point(rings.place_of(it), decimals)).reversed()
    if waiting.is_empty() { return rings.region() }
    var has_moved = false
    for corner in waiting {
      place = choices_for(rings.place_of(corner), decimals)[choice]
      if move_if_safe(edit rings, corner, place, homes) { has_moved = true }
      if has_moved and choice > 0 { break }
    }

    choice = if has_moved { 0 } else { choice + 1 }
  }

  none
}

const choice_count = 5 * 5

// The points that are up to two steps each way from the nearest, which comes first. The closer of
// the rest come before the farther.
fn choices_for(point: Point, decimals: DecimalPlaces) -> List<Point> {
  (middle, step) = (grid.nearest(point, decimals), grid.step_of(decimals))
  List
    .filled_by(choice_count, i => Point {
      x: middle.x + step * (i % 5 - 2),
      y: middle.y + step * (i / 5 - 2),
    })
    .sorted_by(it => (it != middle, (it.x - point.x).pow(2) + (it.y - point.y).pow(2)))
}

// A corner that's moved onto its neighbor becomes one with it.
fn move_if_safe(edit rings: Rings, corner: Corner, to: Point, homes: [Point]) -> Bool {
  [before, _, after] = rings.bend(corner, to)
  is_cut = to == before or to == after
  has_room = if is_cut { rings.can_cut(corner) } else { rings.can_move(corner, to) }
  if not has_room or rings.touched_count(corner, to, homes) > 0 { return false }
  if is_cut { rings.cut(corner) } else { rings.move(corner, to) }
  true
}
