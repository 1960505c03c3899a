// All that the manager has chosen. Everything else on the page is worked out from it.
import json { Json }
import ../town/builder
import ./advice { Priority }
import ./boundary { Boundary }
import ./geometry { Point, map_height, map_width }
import ./survey { Minutes }

pub type Seed = Int where 1 <= it <= 999_999

pub const most_kitchens = 4
pub type Kitchens = List<Point> where 1 <= it.size <= most_kitchens

pub fn kitchen_letter(index: Int) -> Str { "ABCD"[index..index + 1] }

pub data Plan is Json {
  seed: Seed,
  boundary: Boundary,
  kitchens: Kitchens,
  closed_bridges: List<Text> = [],
  promise: Minutes = 5,
  priority: Priority = :balance,
}

const center = Point { x: map_width / 2, y: map_height / 2 }

// A plan starts as a first guess would, with a circle around two kitchens.
pub fn Plan.new(seed: Seed) -> Plan {
  town = builder.build(seed)
  sites = [center.moved(620.0, 3.5), center.moved(620.0, 0.7)]
  Plan { seed, boundary: first_boundary(), kitchens: sites.map(site => town.snap(site)) }
}

pub fn first_boundary() -> Boundary {
  Boundary.circle(center, 1100.0, 12) else panic("a circle in the middle fits on the map")
}
