// All that the manager has chosen. Everything else on the page is worked out from it.
import json { Json }
import ../town/builder
import ./advice { Priority }
import ./corner_limit { CornerLimit }
import ./curve { Curve }
import ./geometry { Point, map_height, map_width }
import ./grid { DecimalPlaces }
import ./survey { Minutes }
import ./zone { Zone }

pub const last_seed = 999_999
pub type Seed = Int where 1 <= it <= last_seed

pub const most_kitchens = 4
pub type Kitchens = List<Point> where 1 <= it.size <= most_kitchens

pub fn kitchen_letter(index: Int) -> Str { "ABCD"[index..index + 1] }

pub data Plan is Json {
  seed: Seed,
  boundary: Curve,
  cut_outs: List<Curve> = [],
  kitchens: Kitchens,
  closed_bridges: List<Text> = [],
  promise: Minutes = 5,
  priority: Priority = :balance,
  corner_limit: CornerLimit = 16,
  decimal_places: DecimalPlaces = 6,
} where zone.can_have(boundary, cut_outs)

pub fn Plan.zone(self) -> Zone { Zone(@boundary, @cut_outs) }

pub fn Plan.with_zone(take self, other: Zone) -> Plan {
  Plan { ..self, boundary: other.boundary, cut_outs: other.cut_outs }
}

pub fn Plan.set_zone(edit self, other: Zone) { self = @with_zone(other) }

const center = Point { x: map_width / 2, y: map_height / 2 }

// A plan starts as a first guess would, with a circle around two kitchens. They're on avenues,
// since some corners of the one-way lanes have no way out.
pub fn Plan.new(seed: Seed) -> Plan {
  town = builder.build(seed)
  avenues = town.streets.filter(street => street.kind == :avenue)
  junctions = avenues.map(avenue => town.spots[avenue.spots[0]])
  kitchens = [center.moved(620.0, 3.5), center.moved(620.0, 0.7)].map(
    site => junctions[geometry.nearest(junctions, site) else panic("a town has avenues")]
  )
  Plan { seed, boundary: first_boundary(), kitchens }
}

// A fresh start in another town, which keeps the settings that don't depend on the town.
pub fn Plan.moved_to(self, seed: Seed) -> Plan {
  Plan {
    ..Plan(seed),
    promise: @promise,
    priority: @priority,
    corner_limit: @corner_limit,
    decimal_places: @decimal_places,
  }
}

// The settings don't count as work, since they go along to each new town.
pub fn Plan.is_untouched(self) -> Bool {
  @boundary == first_boundary()
    and @cut_outs.is_empty()
    and @kitchens == Plan(@seed).kitchens
    and @closed_bridges.is_empty()
}

// The order that bridges were closed in makes no difference.
pub fn Plan.is_same_as(self, other: Plan) -> Bool {
  // No plan is taken for one that differs in any part, which would push it off the list.
  claim result
    == (@seed == other.seed
      and @boundary == other.boundary
      and @cut_outs == other.cut_outs
      and @kitchens == other.kitchens
      and @promise == other.promise
      and @priority == other.priority
      and @corner_limit == other.corner_limit
      and @decimal_places == other.decimal_places
      and every name: Text { @closed_bridges.has(name) == other.closed_bridges.has(name) })

  Plan { ..self, closed_bridges: other.closed_bridges } == other
    and @closed_bridges.all(name => other.closed_bridges.has(name))
    and other.closed_bridges.all(name => @closed_bridges.has(name))
}

pub fn first_boundary() -> Curve {
  Curve.circle(center, 1200.0, 16) else panic("a circle in the middle fits on the map")
}
