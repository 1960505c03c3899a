// Writes a polygon as GeoJSON. The made-up town lies just north-east of 0°, 0°, and a unit of the
// map is a millionth of a degree. So nothing is rounded, and no home can change sides on the way
// out.
import json { Json }
import ../town/town { Home }
import ./geometry { Point, map_height }
import ./polygon { Polygon }
import ./survey { Minutes }

type Degrees = Decimal(6)

// A longitude and a latitude.
type Position = (Degrees, Degrees)

data Feature { kind: Text, properties: Properties, geometry: Geometry }
Feature is Json { kind as "type" }

data Geometry { kind: Text, coordinates: List<List<Position>> }
Geometry is Json { kind as "type" }

data ChangedHome is Json { address: Text, position: Position }

data Properties is Json {
  town: Text,
  longest_ride_minutes: Int,
  same_homes_as_curve: Bool,
  homes_added: List<ChangedHome>,
  homes_dropped: List<ChangedHome>,
}

fn position_of(point: Point) -> Position {
  claim result.0.units == point.x and result.1.units == map_height - point.y

  (Degrees.units(point.x), Degrees.units(map_height - point.y))
}

fn changed(home: Home) -> ChangedHome {
  ChangedHome { address: home.address, position: position_of(home.place) }
}

pub fn write(polygon: Polygon, town_name: Str, promise: Minutes) -> Text {
  // A ring ends with its first corner again.
  ring = (polygon.corners + polygon.corners.first_items(1)).map(position_of)
  properties = Properties {
    town: town_name,
    longest_ride_minutes: promise,
    same_homes_as_curve: polygon.changed_count() == 0,
    homes_added: polygon.added.map(changed),
    homes_dropped: polygon.dropped.map(changed),
  }

  json.pretty(json.encode(Feature {
    kind: "Feature",
    properties,
    geometry: Geometry { kind: "Polygon", coordinates: [ring] },
  }))
}
