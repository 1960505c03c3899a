// The polygon that's exported in the zone's place, with every home that it treats differently.
import ../town/town { Home }
import ./corner_search
import ./geometry { is_on_ring, is_simple, twice_area }
import ./grid { DecimalPlaces }
import ./region { Region, lies_inside }

pub const most_corners = 80
pub type CornerLimit = Int where 3 <= it <= most_corners

// A polygon that the search found, and how many homes it moves to the other side.
pub data Draft { region: Region, changed_count: Size }

// `added` has the homes that only the polygon includes, and `dropped` those that only the zone
// does. The outer ring goes counterclockwise and the holes clockwise, as GeoJSON asks.
pub data Polygon { region: Region, decimals: DecimalPlaces, added: List<Home>, dropped: List<Home> }
  where grid.has_corners(region, decimals)

pub fn Polygon.changed_count(self) -> Int { @added.size + @dropped.size }

// This is the slow part, and doesn't depend on the limit. The drafts with most corners come first.
pub fn draft(zone: Region, homes: [Home]) -> List<Draft> {
  claim every it in result {
    it.changed_count
      == homes.count(home => it.region.includes(home.place) != zone.includes(home.place))
  }

  places = homes.map(home => home.place)
  in_zone = places.map(place => zone.includes(place))
  corner_search.simplify(zone, places, most_corners).map(region => {
    var changed_count: Size = 0
    for index, place in places {
      invariant changed_count
        == homes[..index].count(home => region.includes(home.place) != zone.includes(home.place))

      if region.includes(place) != in_zone[index] { changed_count += 1 }
    }

    Draft { region, changed_count }
  })
}

// The draft within the limit that changes the fewest homes, and of those the closest to the zone.
pub fn best_within(drafts: [Draft], limit: CornerLimit) -> Draft? {
  claim (result is none) == every it in drafts { it.region.corner_count() > limit }
  claim if result is some(best) {
    drafts.has(best) and best.region.corner_count() <= limit and every it in drafts {
      it.region.corner_count() > limit or best.changed_count <= it.changed_count
    }
  }

  drafts.filter(it => it.region.corner_count() <= limit).min_by(it => it.changed_count)
}

spec fn is_fit_to_export(polygon: Region, zone: Region, homes: [Home]) -> Bool {
  is_simple(polygon.outer)
    and polygon.holes.size <= zone.holes.size
    and (every hole in polygon.holes { is_simple(hole) and lies_inside(hole, polygon.outer) })
    and polygon.has_holes_apart()
    and every home in homes { not polygon.touches(home.place) }
}

fn can_export(polygon: Region, zone: Region, homes: [Home]) -> Bool {
  claim result == is_fit_to_export(polygon, zone, homes)

  is_simple(polygon.outer)
    and polygon.holes.all(hole => is_simple(hole))
    and polygon.has_holes_inside()
    and polygon.has_holes_apart()
    and polygon.holes.size <= zone.holes.size
    and not homes.any(home => polygon.touches(home.place))
}

// The best draft, with its corners rounded. They go to the nearest points unless that would make it
// unfit to export, and a draft that can't be rounded at all gives way to one with fewer corners.
fn round_best(
  drafts: [Draft],
  limit: CornerLimit,
  decimals: DecimalPlaces,
  zone: Region,
  homes: [Home],
) -> Region? {
  var most: CornerLimit = limit
  loop {
    best = (try best_within(drafts, most)).region
    if grid.has_corners(best, decimals) { return best }
    nearest = grid.rounded(best, decimals)
    if can_export(nearest, zone, homes) { return nearest }
    careful = corner_search.round_with_care(best, homes.map(home => home.place), decimals)
    if careful is not none { return careful }
    most = try CornerLimit.of(best.corner_count() - 1)
  }
}

fn wound_for_export(found: Region) -> Region {
  claim result.outer == found.outer or result.outer == found.outer.reversed()
  claim result.holes.size == found.holes.size and every i, hole in found.holes {
    result.holes[i] == hole or result.holes[i] == hole.reversed()
  }

  claim result.corner_count() == found.corner_count()

  Region {
    outer: if twice_area(found.outer) > 0 { found.outer.reversed() } else { found.outer },
    holes: found.holes.map(hole => if twice_area(hole) < 0 { hole.reversed() } else { hole }),
  }
}

// Nothing in the drafts is taken on trust, so all of this holds even if they're for another zone.
pub fn choose(
  drafts: [Draft],
  limit: CornerLimit,
  decimals: DecimalPlaces,
  zone: Region,
  homes: [Home],
) -> Polygon? {
  claim if result is some(polygon) {
    3 <= polygon.region.outer.size
      and polygon.region.outer.size + polygon.region.holes.sum(hole => hole.size) <= limit
      and is_fit_to_export(polygon.region, zone, homes)
      and polygon.decimals == decimals
  }

  claim if result is some(polygon) {
    polygon.added
        == homes.filter(it => polygon.region.includes(it.place) and not zone.includes(it.place))
      and polygon.dropped
        == homes.filter(it => zone.includes(it.place) and not polygon.region.includes(it.place))
  }

  // No household gains or loses the service without being named.
  claim if result is some(polygon) {
    every home in homes {
      polygon.region.includes(home.place) == zone.includes(home.place)
        or polygon.added.has(home)
        or polygon.dropped.has(home)
    }
  }

  // Programs differ about a point that's right on an edge, so no home is left for them to decide.
  claim if result is some(polygon) {
    every home in homes {
      not is_on_ring(polygon.region.outer, home.place)
        and every hole in polygon.region.holes { not is_on_ring(hole, home.place) }
    }
  }

  // Nor is an export refused without a reason, and at six places it's the best draft as it stands.
  claim if decimals == 6
      and best_within(drafts, limit) is some(best)
      and is_fit_to_export(wound_for_export(best.region), zone, homes) {
    result is some(polygon) and polygon.region == wound_for_export(best.region)
  }

  region = wound_for_export(try round_best(drafts, limit, decimals, zone, homes))
  if region.corner_count() > limit or not grid.has_corners(region, decimals) { return none }
  if not can_export(region, zone, homes) { return none }
  var added = List<Home>(), dropped = List<Home>()
  for home in homes {
    (in_zone, in_polygon) = (zone.includes(home.place), region.includes(home.place))
    if in_polygon and not in_zone { added.push(home) }
    if in_zone and not in_polygon { dropped.push(home) }
  }

  Polygon { region, decimals, added, dropped }
}

// The fewest corners with which a draft changes no home.
pub fn fewest_exact(drafts: [Draft]) -> Int? {
  claim if result is some(count) {
    any it in drafts { it.changed_count == 0 and it.region.corner_count() == count }
  }

  claim every it in drafts {
    if it.changed_count == 0 { result is some(count) and count <= it.region.corner_count() }
  }

  drafts.filter(it => it.changed_count == 0).map(it => it.region.corner_count()).min()
}
