// Looks for pockets of slow homes that a round cut-out would take out of the zone. It only
// proposes, and advice.stet decides. Moves of its handles can then fit a cut-out more closely.
import ./curve { handles_round }
import ./gauge { Wish }
import ./geometry { Point }
import ./zone { Zone }

// Each radius, with as many handles as have room on it, up to six.
const sizes = [(36.0, 4), (52.0, 6), (70.0, 6), (90.0, 6), (120.0, 6), (160.0, 6), (220.0, 6)]

// A pocket's middle is often between its homes, so places around each home are tried too.
const offset_meters = [25.0, 50.0]
const direction_count = 6

// No pocket that's tried for a home goes further from it than this.
const reach_meters = 270.0

pub data Pocket { center: Point, meters: F64, handle_count: Size }

pub fn Pocket.handles(self) -> List<Point> { handles_round(@center, @meters, @handle_count) }

// Those that gain the most come first, and of those the smallest. Some may not fit in the zone.
pub fn propose(zone: Zone, wishes: [Wish]) -> List<Pocket> {
  area = zone.region()
  included = wishes.filter(wish => area.includes(wish.place))
  var found = List<(Pocket, Int)>()
  for slow in included.filter(wish => not wish.wants_inside) {
    near = included.filter(wish => wish.place.meters_to(slow.place) <= reach_meters)
    for center in [slow.place] + slow.place.circles(offset_meters, direction_count) {
      for (meters, handle_count) in sizes {
        pocket = Pocket { center, meters, handle_count }
        gain = pocket.gain(near)
        if gain > 0 { found.push((pocket, gain)) }
      }
    }
  }

  found.sorted_by(((pocket, gain)) => (-gain, pocket.meters)).map(it => it.0)
}

// The curve runs a little inside its circle, so a home near the rim is taken to fall the worse way.
fn Pocket.gain(self, included: [Wish]) -> Int {
  sure_meters = @meters * if @handle_count == 4 { 0.88 } else { 0.97 }
  included.sum(wish => {
    meters = wish.place.meters_to(@center)
    if wish.wants_inside {
      if meters <= @meters { -wish.weight } else { 0 }
    } else {
      if meters < sure_meters { wish.weight } else { 0 }
    }
  })
}
