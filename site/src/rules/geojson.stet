// Writes a polygon as GeoJSON. The made-up town lies just north-east of 0°, 0°, and a unit of the
// map is a millionth of a degree. The polygon's corners are rounded already, so nothing is rounded
// here, and no home can change sides on the way out.
import json { Json }
import ../town/town { Home }
import ./geometry { Point, map_height }
import ./grid
import ./polygon { Polygon }
import ./survey { Minutes }

// Each is written with exactly this many decimal places.
type FourPlaces = Decimal(4)
type FivePlaces = Decimal(5)
type SixPlaces = Decimal(6)

// A position is a longitude and a latitude. The corners' are of type D.
data Feature<D> { kind: Text, properties: Properties, geometry: Geometry<D> }
Feature<D: Json> is Json { kind as "type" }

data Geometry<D> { kind: Text, coordinates: List<List<(D, D)>> }
Geometry<D: Json> is Json { kind as "type" }

data ChangedHome is Json { address: Text, position: (SixPlaces, SixPlaces) }

data Properties is Json {
  town: Text,
  longest_ride_minutes: Int,
  same_homes_as_curve: Bool,
  homes_added: List<ChangedHome>,
  homes_dropped: List<ChangedHome>,
}

fn position_of<D: Decimal>(point: Point) -> (D, D) {
  require 4 <= D.places <= 6 and grid.has_point(point, D.places)
  claim stands_for(result, point)

  step = grid.step_of(D.places)
  (D.units(point.x / step), D.units((map_height - point.y) / step))
}

// A ring ends with its first corner again.
fn closed<D: Decimal>(corners: [Point]) -> List<(D, D)> {
  claim goes_around(result, corners)

  (corners + corners.first_items(1)).map(corner => position_of<D>(corner))
}

fn changed(home: Home) -> ChangedHome {
  ChangedHome { address: home.address, position: position_of<SixPlaces>(home.place) }
}

spec fn stands_for<D: Decimal>(position: (D, D), point: Point) -> Bool {
  millionths = if D.places == 4 { 100 } else if D.places == 5 { 10 } else { 1 }
  position.0.units * millionths == point.x and position.1.units * millionths == 27_000 - point.y
}

spec fn names_each(listed: [ChangedHome], homes: [Home]) -> Bool {
  listed.size == homes.size and every i, home in homes {
    listed[i].address == home.address and stands_for(listed[i].position, home.place)
  }
}

spec fn goes_around<D: Decimal>(ring: [(D, D)], corners: [Point]) -> Bool {
  (every i, corner in corners { i < ring.size and stands_for(ring[i], corner) })
    and if corners.is_empty() { ring.is_empty() } else { ring[corners.size..] == [ring[0]] }
}

spec fn Feature.describes<D: Decimal>(
  self,
  polygon: Polygon,
  town_name: Str,
  promise: Minutes,
) -> Bool {
  opaque

  @kind == "Feature"
    and @geometry.kind == "Polygon"
    and @geometry.coordinates.size == 1 + polygon.region.holes.size
    and goes_around(@geometry.coordinates[0], polygon.region.outer)
    and (every i, hole in polygon.region.holes { goes_around(@geometry.coordinates[i + 1], hole) })
    and names_each(@properties.homes_added, polygon.added)
    and names_each(@properties.homes_dropped, polygon.dropped)
    and @properties.same_homes_as_curve == (polygon.added.is_empty() and polygon.dropped.is_empty())
    and @properties.town == town_name
    and @properties.longest_ride_minutes == promise
}

pub fn write(polygon: Polygon, town_name: Str, promise: Minutes) -> Text {
  // This is about the text itself, as whoever is sent the file would read it.
  // A reader that takes only the chosen number of places finds every corner exactly.
  claim match polygon.decimals {
    4 => json.try_decode<Feature<FourPlaces>>(result) is some(file)
      and file.describes(polygon, town_name, promise)
    5 => json.try_decode<Feature<FivePlaces>>(result) is some(file)
      and file.describes(polygon, town_name, promise)
    6 => json.try_decode<Feature<SixPlaces>>(result) is some(file)
      and file.describes(polygon, town_name, promise)
  }

  json.pretty(match polygon.decimals {
    4 => json.encode(feature_for<FourPlaces>(polygon, town_name, promise))
    5 => json.encode(feature_for<FivePlaces>(polygon, town_name, promise))
    6 => json.encode(feature_for<SixPlaces>(polygon, town_name, promise))
  })
}

fn feature_for<D: Decimal>(polygon: Polygon, town_name: Str, promise: Minutes) -> Feature<D> {
  require D.places == polygon.decimals
  claim result.describes(polygon, town_name, promise)

  properties = Properties {
    town: town_name,
    longest_ride_minutes: promise,
    same_homes_as_curve: polygon.changed_count() == 0,
    homes_added: polygon.added.map(changed),
    homes_dropped: polygon.dropped.map(changed),
  }

  Feature {
    kind: "Feature",
    properties,
    geometry: Geometry {
      kind: "Polygon",
      coordinates: polygon.region.rings().map(ring => closed<D>(ring)),
    },
  }
}
