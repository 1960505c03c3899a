// What a polygon has to be before it's exported, however it was drafted or rounded.
import ../town/town { Home }
import ./geometry { is_simple }
import ./region { Region, lies_inside }

// Programs differ about a point that's right on an edge, so no home is left for them to decide.
pub spec fn is_fit_to_export(polygon: Region, zone: Region, homes: [Home]) -> Bool {
  is_simple(polygon.outer)
    and polygon.holes.size <= zone.holes.size
    and (every hole in polygon.holes { is_simple(hole) and lies_inside(hole, polygon.outer) })
    and polygon.has_holes_apart()
    and every home in homes { not polygon.touches(home.place) }
}

pub fn can_export(polygon: Region, zone: Region, homes: [Home]) -> Bool {
  claim result == is_fit_to_export(polygon, zone, homes)

  is_simple(polygon.outer)
    and polygon.holes.all(hole => is_simple(hole))
    and polygon.has_holes_inside()
    and polygon.has_holes_apart()
    and polygon.holes.size <= zone.holes.size
    and not homes.any(home => polygon.touches(home.place))
}
