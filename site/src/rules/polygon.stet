// The polygon that's exported in the zone's place, with every home that it treats differently.
import ../town/town { Home }
import ./corner_limit { CornerLimit }
import ./drafting { Draft, best_within }
import ./export_check { can_export, is_fit_to_export }
import ./geometry { twice_area }
import ./grid { DecimalPlaces }
import ./region { Region }
import ./rounding

// `added` has the homes that only the polygon includes, and `dropped` those that only the zone
// does. The outer ring goes counterclockwise and the holes clockwise, as GeoJSON asks.
pub data Polygon { region: Region, decimals: DecimalPlaces, added: List<Home>, dropped: List<Home> }
  where grid.has_corners(region, decimals)

pub fn Polygon.changed_count(self) -> Int { @added.size + @dropped.size }

fn wound_for_export(found: Region) -> Region {
  claim result.outer == found.outer or result.outer == found.outer.reversed()
  claim result.holes.size == found.holes.size and every i, hole in found.holes {
    result.holes[i] == hole or result.holes[i] == hole.reversed()
  }

  claim result.all_corners() == found.all_corners()

  Region {
    outer: if twice_area(found.outer) > 0 { found.outer.reversed() } else { found.outer },
    holes: found.holes.map(hole => if twice_area(hole) < 0 { hole.reversed() } else { hole }),
  }
}

// Nothing in the drafts is taken on trust, so all of this holds even if they're for another zone.
pub fn choose(
  drafts: [Draft],
  limit: CornerLimit,
  decimals: DecimalPlaces,
  zone: Region,
  homes: [Home],
) -> Polygon? {
  claim if result is some(polygon) {
    3 <= polygon.region.outer.size
      and polygon.region.outer.size + polygon.region.holes.sum(hole => hole.size) <= limit
      and is_fit_to_export(polygon.region, zone, homes)
      and polygon.decimals == decimals
  }

  // No household gains or loses the service without being named.
  claim if result is some(polygon) {
    polygon.added
        == homes.filter(it => polygon.region.includes(it.place) and not zone.includes(it.place))
      and polygon.dropped
        == homes.filter(it => zone.includes(it.place) and not polygon.region.includes(it.place))
  }

  // No export is refused without a reason, and at six places it's the best draft as it stands.
  claim if best_within(drafts, limit) is some(best)
      and (decimals == 6 or grid.has_corners(best.region, decimals))
      and is_fit_to_export(wound_for_export(best.region), zone, homes) {
    result is some(polygon) and polygon.region == wound_for_export(best.region)
  }

  // If it needs rounding, it's that same draft at the nearest points, whenever that's fit to
  // export.
  claim if best_within(drafts, limit) is some(best)
      and not grid.has_corners(best.region, decimals) {
    nearest = rounding.rounded(best.region, decimals)
    if is_fit_to_export(nearest, zone, homes)
        and is_fit_to_export(wound_for_export(nearest), zone, homes) {
      result is some(polygon) and polygon.region == wound_for_export(nearest)
    }
  }

  region = wound_for_export(try rounding.round_best(drafts, limit, decimals, zone, homes))
  if not can_export(region, zone, homes) { return none }
  var added = List<Home>(), dropped = List<Home>()
  for home in homes {
    (in_zone, in_polygon) = (zone.includes(home.place), region.includes(home.place))
    if in_polygon and not in_zone { added.push(home) }
    if in_zone and not in_polygon { dropped.push(home) }
  }

  Polygon { region, decimals, added, dropped }
}
