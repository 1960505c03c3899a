// A finished town: its streets, and the homes along them.
import ../rules/geometry { Point, is_nearer }
import ../rules/rides { Leg, LegSeconds, Rides }
import ./layout { StreetKind }

// A home stands beside its street. `spot` is the place on the street where its order is handed
// over.
pub data Home { key address: Text, place: Point, spot: Size }

// One block's length of street. Its spots are a junction, the stops outside homes, and the next
// junction, in the direction of travel if it's one-way.
pub data Street { name: Text, kind: StreetKind, is_one_way: Bool, spots: List<Size> }

pub data Town { name: Text, spots: List<Point>, streets: List<Street>, homes: List<Home> }

pub fn Town.bridges(self) -> List<Street> { @streets.filter(street => street.kind == :bridge) }

pub fn Town.course_of(self, street: Street) -> List<Point> {
  street.spots.map(spot => @spots[spot])
}

pub fn Town.middle_of(self, street: Street) -> Point {
  (from, to) = (@spots[street.spots[1]], @spots[street.spots[street.spots.size - 2]])
  Point { x: (from.x + to.x) / 2, y: (from.y + to.y) / 2 }
}

// Only a bridge can be closed.
pub fn Street.is_open(self, closed_bridges: [Text]) -> Bool {
  claim result == not (@kind == :bridge and any name in closed_bridges { name == @name })

  @kind != :bridge or not closed_bridges.has(@name)
}

spec fn Street.allows(self, from: Int, to: Int) -> Bool {
  any step in 1..@spots.size {
    (@spots[step - 1] == from and @spots[step] == to)
      or (not @is_one_way and @spots[step] == from and @spots[step - 1] == to)
  }
}

spec fn Town.is_ridden_in(self, street: Street, forward: [Leg], backward: [Leg]) -> Bool {
  every step in 1..street.spots.size {
    (from, to) = (street.spots[step - 1], street.spots[step])
    @joins(forward, from, to, street.kind)
      and (street.is_one_way or @joins(backward, to, from, street.kind))
  }
}

spec fn Town.joins(self, legs: [Leg], from: Int, to: Int, kind: StreetKind) -> Bool {
  any leg in legs {
    leg.from == from and leg.to == to and @is_timed_for(leg, kind)
  }
}

// A stretch may be measured from either end.
spec fn Town.is_timed_for(self, leg: Leg, kind: StreetKind) -> Bool {
  from = @spots.get(leg.from) else return false
  to = @spots.get(leg.to) else return false
  is_riding_time(leg.seconds, from.meters_to(to), kind)
    or is_riding_time(leg.seconds, to.meters_to(from), kind)
}

// The length over the speed, to the nearest second, though never under a second or over a day. The
// speeds are written out again, so that a slip in their table would be noticed.
spec fn is_riding_time(seconds: LegSeconds, meters: F64, kind: StreetKind) -> Bool {
  opaque

  kilometers_an_hour = match kind {
    :avenue => 18.0
    :bridge => 15.0
    :lane => 12.0
  }

  exact = 3600.0 * (meters / 1000.0) / kilometers_an_hour
  (F64(seconds) - exact.clamp(1.0, 86_400.0)).abs() <= 0.500_001
}

spec fn Town.is_junction(self, spot: Int) -> Bool {
  any street in @streets { street.spots.first() == spot or street.spots.last() == spot }
}

spec fn Town.is_nearest_junction(self, spot: Int, point: Point) -> Bool {
  0 <= spot < @spots.size and @is_junction(spot) and every rival in 0..@spots.size {
    if @is_junction(rival) { not is_nearer(@spots[rival], @spots[spot], point) }
  }
}

// A kitchen always stands at a junction.
fn Town.junction_near(self, point: Point) -> Size {
  claim @is_nearest_junction(result, point)

  junctions = @streets.flat_map(street => [street.spots[0], street.spots[street.spots.size - 1]])
  nearest = geometry.nearest(junctions.map(spot => @spots[spot]), point)
  junctions[nearest else panic("a town has streets")]
}

pub fn Town.snap(self, point: Point) -> Point {
  claim any spot in 0..@spots.size { @is_nearest_junction(spot, point) and @spots[spot] == result }

  @spots[@junction_near(point)]
}

// The junction at the nearer end of a home's block. A rider can't come from the end that a one-way
// street runs to, so there it's the other one.
pub fn Town.junction_serving(self, home: Home) -> Point {
  street = @streets.first_where(it => it.spots.has(home.spot)) else panic("a home is on a street")
  (start, end) = (@spots[street.spots[0]], @spots[street.spots[street.spots.size - 1]])
  if street.is_one_way or start.meters_to(home.place) <= end.meters_to(home.place) {
    start
  } else {
    end
  }
}

// The first and the last of the streets that meet at the nearest junction.
pub fn Town.junction_name(self, point: Point) -> Text {
  junction = @junction_near(point)
  names = @streets.filter(street => street.spots.has(junction)).map(street => street.name)
  (first, last) = (names[0], names[names.size - 1])
  if first == last { first } else { "{first} & {last}" }
}

pub fn Town.rides_from(self, kitchens: [Point], closed_bridges: [Text]) -> Rides {
  claim result.legs == @legs(closed_bridges)
  claim result.spot_count() == @spots.size and result.kitchens.size == kitchens.size
  claim every i, kitchen in kitchens { @is_nearest_junction(result.kitchens[i], kitchen) }

  // A kitchen that's drawn at a junction sends its riders from that very place.
  claim every i, kitchen in kitchens {
    if any spot in 0..@spots.size { @is_junction(spot) and @spots[spot] == kitchen } {
      @spots[result.kitchens[i]] == kitchen
    }
  }

  Rides(@spots.size, @legs(closed_bridges), kitchens.map(kitchen => @junction_near(kitchen)))
}

// The legs that go against the streets are listed last, and backward, so that one pass over the
// list can follow a long street in either direction.
fn Town.legs(self, closed_bridges: [Text]) -> List<Leg> {
  // No rider is sent the wrong way up a one-way street, over a closed bridge, or across country.
  claim every leg in result {
    any street in @streets {
      street.is_open(closed_bridges)
        and street.allows(leg.from, leg.to)
        and @is_timed_for(leg, street.kind)
    }
  }

  // Nor is any open street overlooked, or any stretch of it given another time than its own.
  claim every street in @streets {
    if street.is_open(closed_bridges) { @is_ridden_in(street, result, result) }
  }

  var forward = List<Leg>(), backward = List<Leg>()
  for street in @streets {
    if not street.is_open(closed_bridges) { continue }
    for step in 1..street.spots.size {
      (from, to) = (street.spots[step - 1], street.spots[step])
      seconds = riding_seconds(@spots[from].meters_to(@spots[to]), street.kind)
      forward.push(Leg { from, to, seconds })
      if not street.is_one_way { backward.push(Leg { from: to, to: from, seconds }) }
    }
  }

  forward + backward.reversed()
}

fn riding_seconds(meters: F64, kind: StreetKind) -> LegSeconds {
  proved require 0.0 <= meters <= 1e6
  claim is_riding_time(result, meters, kind)

  (meters * 3.6 / kind.kilometers_an_hour).round().to_int_clamped(1, 86_400)
}
