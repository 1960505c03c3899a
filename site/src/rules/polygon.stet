// The polygon that's exported in the zone's place, with every home that it treats differently.
import ../town/town { Home }
import ./corner_search
import ./geometry { is_on_ring, is_simple, twice_area }
import ./grid { DecimalPlaces }
import ./region { Region, lies_inside }
import ./rounding

pub const most_corners = 80
pub type CornerLimit = Int where 3 <= it <= most_corners

// A polygon that the search found, and how many homes it moves to the other side.
pub data Draft { region: Region, changed_count: Size }

// `added` has the homes that only the polygon includes, and `dropped` those that only the zone
// does. The outer ring goes counterclockwise and the holes clockwise, as GeoJSON asks.
pub data Polygon { region: Region, decimals: DecimalPlaces, added: List<Home>, dropped: List<Home> }
  where grid.has_corners(region, decimals)

pub fn Polygon.changed_count(self) -> Int { @added.size + @dropped.size }

// This is the slow part, and doesn't depend on the limit. The drafts with most corners come first.
pub fn draft(zone: Region, homes: [Home]) -> List<Draft> {
  claim every it in result { it.changed_count == count_changed(it.region, zone, homes) }

  places = homes.map(home => home.place)
  in_zone = places.map(place => zone.includes(place))
  corner_search.simplify(zone, places, most_corners)
    .map(region => Draft { region, changed_count: count_unlike(region, homes, in_zone) })
}

spec fn count_changed(polygon: Region, zone: Region, homes: [Home]) -> Int {
  homes.count(home => polygon.includes(home.place) != zone.includes(home.place))
}

// A zone has far more edges than a polygon, so its homes are found just once, as `in_zone`.
fn count_unlike(polygon: Region, homes: [Home], in_zone: [Bool]) -> Size {
  claim every zone: Region {
    if in_zone == homes.map(home => zone.includes(home.place)) {
      result == count_changed(polygon, zone, homes)
    }
  }

  var count: Size = 0
  for index, home in homes {
    invariant every zone: Region {
      if in_zone == homes.map(it => zone.includes(it.place)) {
        count == count_changed(polygon, zone, homes[..index])
      }
    }

    if polygon.includes(home.place) != in_zone[index] { count += 1 }
  }

  count
}

// The draft within the limit that changes the fewest homes, and of those the closest to the zone.
pub fn best_within(drafts: [Draft], limit: CornerLimit) -> Draft? {
  claim (result is none) == every it in drafts { it.region.corner_count() > limit }
  claim if result is some(best) {
    drafts.has(best) and best.region.corner_count() <= limit and every it in drafts {
      it.region.corner_count() > limit or best.changed_count <= it.changed_count
    }
  }

  drafts.filter(it => it.region.corner_count() <= limit).min_by(it => it.changed_count)
}

spec fn is_fit_to_export(polygon: Region, zone: Region, homes: [Home]) -> Bool {
  is_simple(polygon.outer)
    and polygon.holes.size <= zone.holes.size
    and (every hole in polygon.holes { is_simple(hole) and lies_inside(hole, polygon.outer) })
    and polygon.has_holes_apart()
    and every home in homes { not polygon.touches(home.place) }
}

fn can_export(polygon: Region, zone: Region, homes: [Home]) -> Bool {
  claim result == is_fit_to_export(polygon, zone, homes)

  is_simple(polygon.outer)
    and polygon.holes.all(hole => is_simple(hole))
    and polygon.has_holes_inside()
    and polygon.has_holes_apart()
    and polygon.holes.size <= zone.holes.size
    and not homes.any(home => polygon.touches(home.place))
}

// The best draft, with its corners rounded. They go to the nearest points unless that would make it
// unfit to export, and a draft that can't be rounded at all gives way to one with fewer corners.
fn round_best(
  drafts: [Draft],
  limit: CornerLimit,
  decimals: DecimalPlaces,
  zone: Region,
  homes: [Home],
) -> Region? {
  claim if result is some(region) {
    region.all_corners() <= limit and grid.has_corners(region, decimals)
  }

  spec is_plain = best_within(drafts, limit) is some(first)
    and (grid.has_corners(first.region, decimals)
      or is_fit_to_export(grid.rounded(first.region, decimals), zone, homes))
  claim if is_plain and best_within(drafts, limit) is some(first) {
    result
      == if grid.has_corners(first.region, decimals) {
        first.region
      } else {
        grid.rounded(first.region, decimals)
      }
  }

  var most: CornerLimit = limit
  loop {
    invariant most <= limit and (most == limit or not is_plain)

    best = (try best_within(drafts, most)).region
    corner_count = best.corner_count()
    if grid.has_corners(best, decimals) { return best }
    nearest = grid.rounded(best, decimals)
    if can_export(nearest, zone, homes) { return nearest }
    careful = rounding.round_with_care(best, homes.map(home => home.place), decimals)
    if careful is some(region)
        and region.corner_count() <= limit
        and grid.has_corners(region, decimals) {
      return region
    }

    most = try CornerLimit.of(corner_count - 1)
  }
}

fn wound_for_export(found: Region) -> Region {
  claim result.outer == found.outer or result.outer == found.outer.reversed()
  claim result.holes.size == found.holes.size and every i, hole in found.holes {
    result.holes[i] == hole or result.holes[i] == hole.reversed()
  }

  claim result.all_corners() == found.all_corners()

  Region {
    outer: if twice_area(found.outer) > 0 { found.outer.reversed() } else { found.outer },
    holes: found.holes.map(hole => if twice_area(hole) < 0 { hole.reversed() } else { hole }),
  }
}

// Nothing in the drafts is taken on trust, so all of this holds even if they're for another zone.
pub fn choose(
  drafts: [Draft],
  limit: CornerLimit,
  decimals: DecimalPlaces,
  zone: Region,
  homes: [Home],
) -> Polygon? {
  claim if result is some(polygon) {
    3 <= polygon.region.outer.size
      and polygon.region.outer.size + polygon.region.holes.sum(hole => hole.size) <= limit
      and is_fit_to_export(polygon.region, zone, homes)
      and polygon.decimals == decimals
  }

  claim if result is some(polygon) {
    polygon.added
        == homes.filter(it => polygon.region.includes(it.place) and not zone.includes(it.place))
      and polygon.dropped
        == homes.filter(it => zone.includes(it.place) and not polygon.region.includes(it.place))
  }

  // No household gains or loses the service without being named.
  claim if result is some(polygon) {
    every home in homes {
      polygon.region.includes(home.place) == zone.includes(home.place)
        or polygon.added.has(home)
        or polygon.dropped.has(home)
    }
  }

  // Programs differ about a point that's right on an edge, so no home is left for them to decide.
  claim if result is some(polygon) {
    every home in homes {
      not is_on_ring(polygon.region.outer, home.place)
        and every hole in polygon.region.holes { not is_on_ring(hole, home.place) }
    }
  }

  // Nor is an export refused without a reason, and at six places it's the best draft as it stands.
  claim if best_within(drafts, limit) is some(best)
      and (decimals == 6 or grid.has_corners(best.region, decimals))
      and is_fit_to_export(wound_for_export(best.region), zone, homes) {
    result is some(polygon) and polygon.region == wound_for_export(best.region)
  }

  // If it needs rounding, it's that same draft at the nearest points, whenever that's fit to
  // export.
  claim if best_within(drafts, limit) is some(best)
      and not grid.has_corners(best.region, decimals) {
    nearest = grid.rounded(best.region, decimals)
    if is_fit_to_export(nearest, zone, homes)
        and is_fit_to_export(wound_for_export(nearest), zone, homes) {
      result is some(polygon) and polygon.region == wound_for_export(nearest)
    }
  }

  region = wound_for_export(try round_best(drafts, limit, decimals, zone, homes))
  if not can_export(region, zone, homes) { return none }
  var added = List<Home>(), dropped = List<Home>()
  for home in homes {
    (in_zone, in_polygon) = (zone.includes(home.place), region.includes(home.place))
    if in_polygon and not in_zone { added.push(home) }
    if in_zone and not in_polygon { dropped.push(home) }
  }

  Polygon { region, decimals, added, dropped }
}

// How many homes change sides at each limit, from 3 up, once the corners are rounded. The drafts
// have to be this zone's, since one that needs no rounding isn't counted again.
pub fn changed_counts(
  drafts: [Draft],
  decimals: DecimalPlaces,
  zone: Region,
  homes: [Home],
) -> List<Int> {
  claim result.size == 78
  claim if every it in drafts { it.changed_count == count_changed(it.region, zone, homes) } {
    every step, count in result {
      if round_best(drafts, step + 3, decimals, zone, homes) returns found {
        found is some(region) and count == count_changed(region, zone, homes)
      }
    }
  }

  in_zone = homes.map(home => zone.includes(home.place))
  List.filled_by(most_corners - 2, step => {
    best = best_within(drafts, step + 3) else panic("the last draft is a triangle")
    if grid.has_corners(best.region, decimals) { return best.changed_count }
    region = round_best(drafts, step + 3, decimals, zone, homes)
      else panic("a triangle has room to be rounded")
    count_unlike(region, homes, in_zone)
  })
}

// The lowest limit at which no home changes sides, given the counts at each.
pub fn fewest_exact(counts: [Int]) -> Int? {
  claim if result is some(limit) { counts.get(limit - 3) == 0 }
  claim every step, count in counts {
    if count == 0 { result is some(limit) and limit <= step + 3 }
  }

  counts.find(0).map(step => step + 3)
}
