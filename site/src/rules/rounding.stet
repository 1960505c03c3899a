// Rounds a polygon's corners to a number of decimal places.
import ./geometry { Point }
import ./grid { DecimalPlaces }
import ./region { Region }
import ./rings { Corner, Rings }

// Rounds a polygon one corner at a time, so that it never tangles or touches a home. A corner gets
// a worse choice of place only when no corner can have a better one. It's none if one has no place.
pub fn round_with_care(polygon: Region, homes: [Point], decimals: DecimalPlaces) -> Region? {
  var rings = Rings(polygon)
  var choice = 0
  while choice < grid.choice_count {
    // Going backward, a corner that's cut doesn't renumber those that are still to come.
    waiting =
      rings.corners().filter(it => not grid.has_point(rings.place_of(it), decimals)).reversed()
    if waiting.is_empty() { return rings.region() }
    var has_moved = false
    for corner in waiting {
      place = grid.choices_for(rings.place_of(corner), decimals)[choice]
      if move_if_safe(edit rings, corner, place, homes) { has_moved = true }
      if has_moved and choice > 0 { break }
    }

    choice = if has_moved { 0 } else { choice + 1 }
  }

  none
}

// A corner that's moved onto its neighbor becomes one with it.
fn move_if_safe(edit rings: Rings, corner: Corner, to: Point, homes: [Point]) -> Bool {
  [before, _, after] = rings.bend(corner, to)
  is_cut = to == before or to == after
  has_room = if is_cut { rings.can_cut(corner) } else { rings.can_move(corner, to) }
  if not has_room or rings.touched_count(corner, to, homes) > 0 { return false }
  if is_cut { rings.cut(corner) } else { rings.move(corner, to) }
  true
}
