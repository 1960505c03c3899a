// The polygon that's exported in the curve's place, with every home that it treats differently.
import ../town/town { Home }
import ./corner_search
import ./geometry { Point, contains, is_on_ring, is_simple, touches }

pub const most_corners = 80
pub type CornerLimit = Int where 3 <= it <= most_corners

// A polygon that the search found, and how many homes it moves to the other side.
pub data Draft { corners: List<Point>, changed_count: Size }

// `added` has the homes that only the polygon includes, and `dropped` those that only the curve
// does. The corners go counterclockwise, as GeoJSON asks.
pub data Polygon { corners: List<Point>, added: List<Home>, dropped: List<Home> }

pub fn Polygon.changed_count(self) -> Int { @added.size + @dropped.size }

// This is the slow part, and doesn't depend on the limit. The drafts with most corners come first.
pub fn draft(outline: [Point], homes: [Home]) -> List<Draft> {
  claim every it in result {
    it.changed_count
      == homes.count(home => contains(it.corners, home.place) != contains(outline, home.place))
  }

  places = homes.map(home => home.place)
  in_curve = places.map(place => contains(outline, place))
  corner_search.simplify(outline, places, most_corners).map(corners => {
    var changed_count: Size = 0
    for index, place in places {
      invariant changed_count == homes[..index].count(
        home => contains(corners, home.place) != contains(outline, home.place)
      )

      if contains(corners, place) != in_curve[index] { changed_count += 1 }
    }

    Draft { corners, changed_count }
  })
}

// The draft within the limit that changes the fewest homes, and of those the closest to the curve.
pub fn best_within(drafts: [Draft], limit: CornerLimit) -> Draft? {
  claim (result is none) == every it in drafts { it.corners.size > limit }
  claim if result is some(best) {
    drafts.has(best) and best.corners.size <= limit and every it in drafts {
      it.corners.size > limit or best.changed_count <= it.changed_count
    }
  }

  drafts.filter(it => it.corners.size <= limit).min_by(it => it.changed_count)
}

spec fn is_fit_to_export(corners: [Point], homes: [Home]) -> Bool {
  is_simple(corners) and every home in homes { not is_on_ring(corners, home.place) }
}

// Nothing in the drafts is taken on trust, so all of this holds even if they're for another curve.
pub fn choose(drafts: [Draft], limit: CornerLimit, outline: [Point], homes: [Home]) -> Polygon? {
  claim if result is some(polygon) {
    3 <= polygon.corners.size <= limit and is_simple(polygon.corners)
  }

  claim if result is some(polygon) {
    polygon.added == homes.filter(
      it => contains(polygon.corners, it.place) and not contains(outline, it.place)
    )
      and polygon.dropped == homes.filter(
        it => contains(outline, it.place) and not contains(polygon.corners, it.place)
      )
  }

  // No household gains or loses the service without being named.
  claim if result is some(polygon) {
    every home in homes {
      contains(polygon.corners, home.place) == contains(outline, home.place)
        or polygon.added.has(home)
        or polygon.dropped.has(home)
    }
  }

  // Programs differ about a point that's right on an edge, so no home is left for them to decide.
  claim if result is some(polygon) {
    every home in homes { not is_on_ring(polygon.corners, home.place) }
  }

  // Nor is an export refused without a reason.
  claim if best_within(drafts, limit) is some(best)
      and is_fit_to_export(best.corners, homes)
      and is_fit_to_export(best.corners.reversed(), homes) {
    result is not none
  }

  found = (try best_within(drafts, limit)).corners
  corners = if geometry.twice_area(found) > 0 { found.reversed() } else { found }
  if not is_simple(corners) or homes.any(home => touches(corners, home.place)) { return none }
  var added = List<Home>(), dropped = List<Home>()
  for home in homes {
    (in_curve, in_polygon) = (contains(outline, home.place), contains(corners, home.place))
    if in_polygon and not in_curve { added.push(home) }
    if in_curve and not in_polygon { dropped.push(home) }
  }

  Polygon { corners, added, dropped }
}

// The fewest corners with which a draft changes no home.
pub fn fewest_exact(drafts: [Draft]) -> Int? {
  claim if result is some(count) {
    any it in drafts { it.changed_count == 0 and it.corners.size == count }
  }

  claim every it in drafts {
    if it.changed_count == 0 { result is some(count) and count <= it.corners.size }
  }

  drafts.filter(it => it.changed_count == 0).map(it => it.corners.size).min()
}
