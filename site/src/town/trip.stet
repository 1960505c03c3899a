// The quickest ride to one home, as it's shown to the manager.
import ../rules/geometry { Point }
import ../rules/rides { Rides }
import ./town { Home, Town }

// `path` runs from the kitchen to the stop outside the home.
pub data Trip { kitchen: Size, path: List<Point>, seconds: Int }

pub fn Trip.to(home: Home, town: Town, rides: Rides) -> Trip? {
  route = try rides.route_to(home.spot)
  spots = route.map(leg => leg.from) + [home.spot]
  Trip {
    kitchen: rides.kitchens.find(spots[0]) else panic("a route starts at a kitchen"),
    path: spots.map(spot => town.spots[spot]),
    seconds: route.sum(leg => leg.seconds),
  }
}

pub fn clock_time(seconds: Int) -> Text { "{seconds / 60}:{(seconds % 60).zero_pad(2)}" }

expect clock_time(59) == "0:59" and clock_time(605) == "10:05"
