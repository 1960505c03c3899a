// Plans and places that several files' tests start from.
import math { pi }
import ../rules/curve { Curve, handles_round }
import ../rules/geometry { Point }
import ../rules/plan { Plan }
import ../town/builder

// Slow, missed, served and left out, for Everbridge's starting plan.
pub const starting_scores = [129, 181, 558, 278]

// Homes in Everbridge's starting zone, with room for a cut-out at every one of them at once.
pub const five_cut_out_homes: List<Text> = [
  "42 Mason Lane", "74 Chestnut Street", "59 Juniper Street", "43 Glover Lane", "35 Potter Lane",
]

pub fn place_of(address: Str) -> Point {
  builder.build(1).homes.first_where(home => home.address == address)?.place
    else panic("Everbridge has no {address}")
}

// The starting plan, with a cut-out at each of these homes.
pub fn plan_cut_at(addresses: [Text]) -> Plan {
  var zone = Plan(1).zone()
  for address in addresses { zone = zone.with_cut_out_round(place_of(address)) }

  Plan(1).with_zone(zone)
}

// The starting plan, with a cut-out whose northern handle is exactly on this home.
pub fn plan_cut_through(address: Str) -> Plan {
  zone = Plan(1).zone().with_cut_out_round(place_of(address).moved(90.0, pi / 2.0))
  Plan(1).with_zone(zone)
}

// The starting plan, with a boundary through these places.
pub fn plan_through(places: [(Int, Int)]) -> Plan {
  handles = places.map(((x, y)) => Point { x, y })
  Plan { ..Plan(1), boundary: Curve.through(handles) else panic("they're allowed") }
}

// The starting plan, with a round cut-out in the middle of the map.
pub fn plan_with_cut_out(meters: F64, handle_count: Size) -> Plan {
  handles = handles_round(Point { x: 18_000, y: 13_500 }, meters, handle_count)
  Plan(1).with_zone(Plan(1).zone().with_cut_out(handles))
}
