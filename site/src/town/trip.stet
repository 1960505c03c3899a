// The quickest ride to one home, as it's shown to the manager.
import ../rules/geometry { Point }
import ../rules/rides { Rides }
import ./town { Home, Town }

// `path` runs from the kitchen right up to the home. `seconds` is the time to the stop outside it.
pub data Trip { kitchen: Size, path: List<Point>, seconds: Int }

pub fn Trip.to(home: Home, town: Town, rides: Rides) -> Trip? {
  // The ride that's shown is the one that the home was judged by.
  claim result?.seconds == rides.seconds_to(home.spot)

  // It goes all the way, from the kitchen to the stop and then to the home itself.
  claim if result is some(trip) {
    trip.path.first() == town.spots[rides.kitchens[trip.kitchen]]
      and trip.path.get(trip.path.size - 2) == town.spots[home.spot]
      and trip.path.last() == home.place
  }

  // As far as the stop, it never cuts across country.
  claim if result is some(trip) {
    every step in 1..trip.path.size - 1 {
      any leg in rides.legs {
        town.spots.get(leg.from) == trip.path[step - 1]
          and town.spots.get(leg.to) == trip.path[step]
      }
    }
  }

  // It's drawn along the very route that takes that time, and makes no detour.
  claim if result is some(trip) {
    rides.route_to(home.spot) is some(quickest)
      and trip.path.size == quickest.size + 2
      and every step, leg in quickest { town.spots.get(leg.from) == trip.path[step] }
  }

  route = try rides.route_to(home.spot)
  spots = route.map(leg => leg.from) + [home.spot]
  Trip {
    kitchen: rides.kitchens.find(spots[0]) else panic("a route starts at a kitchen"),
    path: spots.map(spot => town.spots[spot]) + [home.place],
    seconds: route.sum(leg => leg.seconds),
  }
}

pub fn clock_time(seconds: Int) -> Text { "{seconds / 60}:{(seconds % 60).zero_pad(2)}" }

expect clock_time(59) == "0:59" and clock_time(605) == "10:05"
