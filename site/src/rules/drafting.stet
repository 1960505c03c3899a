// The polygons that could be exported for a zone, at one number of corners after another.
import ../town/town { Home }
import ./corner_limit { CornerLimit, most_corners }
import ./corner_search
import ./region { Region }

// A polygon that the search found, and how many homes it moves to the other side.
pub data Draft { region: Region, changed_count: Size }

// This is the slow part, and doesn't depend on the limit. The drafts with most corners come first.
pub fn draft(zone: Region, homes: [Home]) -> List<Draft> {
  claim every it in result { it.changed_count == count_changed(it.region, zone, homes) }

  places = homes.map(home => home.place)
  in_zone = places.map(place => zone.includes(place))
  corner_search.simplify(zone, places, most_corners)
    .map(region => Draft { region, changed_count: count_unlike(region, homes, in_zone) })
}

pub spec fn count_changed(polygon: Region, zone: Region, homes: [Home]) -> Int {
  homes.count(home => polygon.includes(home.place) != zone.includes(home.place))
}

// A zone has far more edges than a polygon, so its homes are found just once, as `in_zone`.
pub fn count_unlike(polygon: Region, homes: [Home], in_zone: [Bool]) -> Size {
  claim every zone: Region {
    if in_zone == homes.map(home => zone.includes(home.place)) {
      result == count_changed(polygon, zone, homes)
    }
  }

  var count: Size = 0
  for index, home in homes {
    invariant every zone: Region {
      if in_zone == homes.map(it => zone.includes(it.place)) {
        count == count_changed(polygon, zone, homes[..index])
      }
    }

    if polygon.includes(home.place) != in_zone[index] { count += 1 }
  }

  count
}

// The draft within the limit that changes the fewest homes, and of those the closest to the zone.
pub fn best_within(drafts: [Draft], limit: CornerLimit) -> Draft? {
  claim (result is none) == every it in drafts { it.region.corner_count() > limit }
  claim if result is some(best) {
    drafts.has(best) and best.region.corner_count() <= limit and every it in drafts {
      it.region.corner_count() > limit or best.changed_count <= it.changed_count
    }
  }

  drafts.filter(it => it.region.corner_count() <= limit).min_by(it => it.changed_count)
}
