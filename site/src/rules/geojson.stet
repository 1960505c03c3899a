// Writes a polygon as GeoJSON. The made-up town lies just north-east of 0°, 0°, and a unit of the
// map is a millionth of a degree. So nothing is rounded, and no home can change sides on the way
// out.
import json { Json }
import ../town/town { Home }
import ./geometry { Point, map_height }
import ./polygon { Polygon }
import ./survey { Minutes }

type Degrees = Decimal(6)

// A longitude and a latitude.
type Position = (Degrees, Degrees)

data Feature { kind: Text, properties: Properties, geometry: Geometry }
Feature is Json { kind as "type" }

data Geometry { kind: Text, coordinates: List<List<Position>> }
Geometry is Json { kind as "type" }

data ChangedHome is Json { address: Text, position: Position }

data Properties is Json {
  town: Text,
  longest_ride_minutes: Int,
  same_homes_as_curve: Bool,
  homes_added: List<ChangedHome>,
  homes_dropped: List<ChangedHome>,
}

fn position_of(point: Point) -> Position {
  claim result.0.units == point.x and result.1.units == map_height - point.y

  (Degrees.units(point.x), Degrees.units(map_height - point.y))
}

// A ring ends with its first corner again.
fn closed(corners: [Point]) -> List<Position> {
  claim goes_around(result, corners)

  (corners + corners.first_items(1)).map(position_of)
}

fn changed(home: Home) -> ChangedHome {
  ChangedHome { address: home.address, position: position_of(home.place) }
}

spec fn stands_for(position: Position, point: Point) -> Bool {
  position.0.units == point.x and position.1.units == 27_000 - point.y
}

spec fn names_each(listed: [ChangedHome], homes: [Home]) -> Bool {
  listed.size == homes.size and every i, home in homes {
    listed[i].address == home.address and stands_for(listed[i].position, home.place)
  }
}

spec fn goes_around(ring: [Position], corners: [Point]) -> Bool {
  (every i, corner in corners { i < ring.size and stands_for(ring[i], corner) })
    and if corners.is_empty() { ring.is_empty() } else { ring[corners.size..] == [ring[0]] }
}

spec fn Feature.describes(self, polygon: Polygon, town_name: Str, promise: Minutes) -> Bool {
  opaque

  @kind == "Feature"
    and @geometry.kind == "Polygon"
    and @geometry.coordinates.size == 1 + polygon.region.holes.size
    and goes_around(@geometry.coordinates[0], polygon.region.outer)
    and (every i, hole in polygon.region.holes { goes_around(@geometry.coordinates[i + 1], hole) })
    and names_each(@properties.homes_added, polygon.added)
    and names_each(@properties.homes_dropped, polygon.dropped)
    and @properties.same_homes_as_curve == (polygon.added.is_empty() and polygon.dropped.is_empty())
    and @properties.town == town_name
    and @properties.longest_ride_minutes == promise
}

pub fn write(polygon: Polygon, town_name: Str, promise: Minutes) -> Text {
  // This is about the text itself, as whoever is sent the file would read it.
  claim json.try_decode<Feature>(result) is some(file)
    and file.describes(polygon, town_name, promise)

  json.pretty(json.encode(feature_for(polygon, town_name, promise)))
}

fn feature_for(polygon: Polygon, town_name: Str, promise: Minutes) -> Feature {
  claim result.describes(polygon, town_name, promise)

  properties = Properties {
    town: town_name,
    longest_ride_minutes: promise,
    same_homes_as_curve: polygon.changed_count() == 0,
    homes_added: polygon.added.map(changed),
    homes_dropped: polygon.dropped.map(changed),
  }

  Feature {
    kind: "Feature",
    properties,
    geometry: Geometry {
      kind: "Polygon",
      coordinates: polygon.region.rings().map(ring => closed(ring)),
    },
  }
}
