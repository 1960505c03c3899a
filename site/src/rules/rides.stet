// The quickest ride along the streets to every spot in town. A spot is a junction or a front door.

// No single leg takes more than a day.
pub type LegSeconds = Int where 1 <= it <= 86_400

// A stretch that can be ridden in one direction. A two-way street has a leg for each.
pub data Leg { from: Size, to: Size, seconds: LegSeconds }

// The end of the quickest ride to a spot. A kitchen's own spot has no last leg.
data Arrival { seconds: Int, last_leg: Size? }

pub type Rides {
  pub readonly legs: List<Leg>,
  pub readonly kitchens: List<Size>,
  arrivals: List<Arrival?>,
}
  claim are_within(@legs, @kitchens, @arrivals.size)
  claim every kitchen in @kitchens { @arrivals[kitchen] is some(arrival) and arrival.seconds == 0 }
  claim every leg in @legs { not is_shortcut(leg, @arrivals) }
  claim every spot in 0..@arrivals.size { is_accounted_for(spot, @legs, @kitchens, @arrivals) }

spec fn are_within(legs: [Leg], kitchens: [Size], spot_count: Int) -> Bool {
  (every leg in legs { leg.from < spot_count and leg.to < spot_count })
    and every kitchen in kitchens { kitchen < spot_count }
}

// Whether taking this leg would reach its end sooner than is known so far.
spec fn is_shortcut(leg: Leg, arrivals: [Arrival?]) -> Bool {
  require leg.from < arrivals.size and leg.to < arrivals.size

  start = arrivals[leg.from] else return false
  end = arrivals[leg.to] else return true
  start.seconds + leg.seconds < end.seconds
}

// A spot that has been reached is a kitchen, or is one leg on from a spot that was reached in time.
spec fn is_accounted_for(spot: Int, legs: [Leg], kitchens: [Size], arrivals: [Arrival?]) -> Bool {
  require 0 <= spot < arrivals.size

  arrival = arrivals[spot] else return true
  index = arrival.last_leg else return arrival.seconds == 0 and kitchens.has(spot)
  if index >= legs.size or legs[index].to != spot or legs[index].from >= arrivals.size {
    return false
  }

  start = arrivals[legs[index].from] else return false
  0 <= start.seconds and start.seconds + legs[index].seconds <= arrival.seconds
}

// Takes every shortcut until there's none left. A town's legs are listed street by street, so that
// takes only a few dozen passes.
pub fn Rides.new(spot_count: Size, take legs: List<Leg>, take kitchens: List<Size>) -> Rides {
  require legs.all(leg => leg.from < spot_count and leg.to < spot_count)
  require kitchens.all(kitchen => kitchen < spot_count)
  claim result.legs == legs and result.kitchens == kitchens and result.spot_count() == spot_count

  var arrivals = List.filled_by(spot_count, spot => {
    if kitchens.has(spot) { some(Arrival { seconds: 0, last_leg: none }) } else { none }
  })

  loop {
    invariant every spot in 0..spot_count { is_accounted_for(spot, legs, kitchens, arrivals) }

    var is_settled = true
    for index, leg in legs {
      invariant if is_settled {
        every done in legs[..index] { not is_shortcut(done, arrivals) }
      }

      start = arrivals[leg.from] else continue
      seconds = start.seconds + leg.seconds
      if arrivals[leg.to] is some(known) and known.seconds <= seconds { continue }
      arrivals[leg.to] = Arrival { seconds, last_leg: index }
      is_settled = false
    }

    if is_settled { return Rides { legs, kitchens, arrivals } }
  }
}

pub fn Rides.spot_count(self) -> Size { @arrivals.size }

// The time from the nearest kitchen, or none if the streets don't lead there.
pub fn Rides.seconds_to(self, spot: Size) -> Int? {
  require spot < @spot_count()

  @arrivals[spot]?.seconds
}

// A route starts at a kitchen and ends at the spot, and each leg begins where the last one ended.
pub spec fn Rides.is_route(self, route: [Leg], spot: Int) -> Bool {
  (every leg in route { @legs.has(leg) })
    and (every i in 1..route.size { route[i - 1].to == route[i].from })
    and if route.is_empty() {
      @kitchens.has(spot)
    } else {
      @kitchens.has(route[0].from) and route[route.size - 1].to == spot
    }
}

// Every time that's given is that of a real route.
pub fn Rides.route_to(self, spot: Size) -> List<Leg>? {
  require spot < @spot_count()
  claim (result is none) == (@seconds_to(spot) is none)
  claim if result is some(route) {
    @is_route(route, spot) and @seconds_to(spot) == route.sum(leg => leg.seconds)
  }

  claim terminates

  var arrival = @arrivals[spot] else return none
  var route = List<Leg>()
  while arrival.last_leg is some(index) {
    spec here = if route.is_empty() { spot } else { route[0].from }

    invariant here < @arrivals.size and @arrivals[here] == arrival
    invariant route.is_empty() or route[route.size - 1].to == spot
    invariant @seconds_to(spot) == arrival.seconds + route.sum(leg => leg.seconds)
    decreases arrival.seconds

    leg = @legs[index]
    route.insert(0, leg)
    arrival = @arrivals[leg.from] else panic("a ride's last leg starts at a spot that's reached")
  }

  route
}

// No route is quicker than the time that's given, and a spot that has a route always gets a time.
pub proof fn no_route_is_quicker(rides: Rides, route: [Leg], spot: Size) {
  require spot < rides.spot_count() and rides.is_route(route, spot)
  claim rides.seconds_to(spot) is some(seconds) and seconds <= route.sum(leg => leg.seconds)

  if route.last() is some(leg) {
    no_route_is_quicker(rides, route[..route.size - 1], leg.from)
  }
}
