// Judges each home by whether it's in the zone, and whether a rider gets there in time.
import ../town/town { Home }
import ./geometry { Point }
import ./region { Region, keeps_out }
import ./rides { Leg, Rides }

// The longest ride that the service promises.
pub type Minutes = Int where 2 <= it <= 15

// A home's riding time, which is none if no route leads there.
pub data TimedHome { place: Point, seconds: Int? }

pub table Verdict | label: Str {
  served          | "Served on time"
  late            | "Included but slow"
  missed          | "Quick but excluded"
  left_out        | "Rightly left out"
}

pub fn time_homes(homes: [Home], rides: Rides) -> List<TimedHome> {
  require homes.all(home => home.spot < rides.spot_count())
  claim result.size == homes.size
  claim every i, home in homes {
    result[i].place == home.place and result[i].seconds == rides.seconds_to(home.spot)
  }

  homes.map(home => TimedHome { place: home.place, seconds: rides.seconds_to(home.spot) })
}

pub fn is_on_time(seconds: Int?, promise: Minutes) -> Bool {
  claim if seconds is some(ride) { result == (ride.ceil_div(60) <= promise) } else { not result }

  seconds is some(ride) and ride <= promise * 60
}

table verdict_for(is_inside: Bool, is_quick: Bool) -> Verdict {
  true  | true  => :served
  true  | false => :late
  false | true  => :missed
  false | false => :left_out
}

pub fn judge(homes: [TimedHome], area: Region, promise: Minutes) -> List<Verdict> {
  claim result.size == homes.size
  claim every i, home in homes {
    (result[i] is :served | :late) == area.includes(home.place)
      and (result[i] is :served | :missed) == is_on_time(home.seconds, promise)
  }

  // However long the promise is, a home that can't be reached is never shown as quick.
  claim every i, home in homes {
    if home.seconds is none { result[i] is :late | :left_out }
  }

  homes.map(home => verdict_for(area.includes(home.place), is_on_time(home.seconds, promise)))
}

// No order is promised that a rider couldn't deliver: a home that's on time has a real route.
pub proof fn on_time_has_a_route(rides: Rides, home: Home, promise: Minutes) {
  require home.spot < rides.spot_count() and is_on_time(rides.seconds_to(home.spot), promise)
  claim rides.route_to(home.spot) is some(route)
    and rides.is_route(route, home.spot)
    and route.sum(leg => leg.seconds) <= promise * 60
}

// No home is wrongly turned away: one that any route reaches within the promise is on time.
pub proof fn quick_route_is_on_time(found: Rides, home: Home, route: [Leg], promise: Minutes) {
  require home.spot < found.spot_count() and found.is_route(route, home.spot)
  require route.sum(leg => leg.seconds) <= promise * 60
  claim is_on_time(found.seconds_to(home.spot), promise)

  rides.no_route_is_quicker(found, route, home.spot)
}

// The homes' indexes, starting with the included ones that wait longest. Those that can't be
// reached come after those that can, since a kitchen among them might serve nobody else.
pub fn neediest_first(homes: [TimedHome], verdicts: [Verdict]) -> List<Int> {
  List
    .filled_by(homes.size, index => index)
    .sorted_by(index => (verdicts[index] is :missed | :left_out, -(homes[index].seconds else 0)))
}

pub fn count_included_unreachable(homes: [TimedHome], verdicts: [Verdict]) -> Int {
  var count = 0
  for index, home in homes {
    if home.seconds is none and verdicts[index] == :late { count += 1 }
  }

  count
}

pub data KeptOut { slow: Size, quick: Size }

pub fn count_kept_out(homes: [TimedHome], hole: [Point], promise: Minutes) -> KeptOut {
  inside = homes.filter(home => keeps_out(hole, home.place))
  KeptOut {
    slow: inside.count(home => not is_on_time(home.seconds, promise)),
    quick: inside.count(home => is_on_time(home.seconds, promise)),
  }
}

pub data Tally { served: Size, late: Size, missed: Size, left_out: Size }

pub fn Tally.of(verdicts: [Verdict]) -> Tally {
  claim result.served + result.late + result.missed + result.left_out == verdicts.size
  claim result.served == verdicts.count_of(:served) and result.late == verdicts.count_of(:late)
  claim result.missed == verdicts.count_of(:missed)
    and result.left_out == verdicts.count_of(:left_out)

  Tally {
    served: verdicts.count(verdict => verdict == :served),
    late: verdicts.count(verdict => verdict == :late),
    missed: verdicts.count(verdict => verdict == :missed),
    left_out: verdicts.count(verdict => verdict == :left_out),
  }
}

pub spec fn slow_count(homes: [TimedHome], area: Region, promise: Minutes) -> Int {
  homes.count(home => area.includes(home.place) and not is_on_time(home.seconds, promise))
}

pub spec fn missed_count(homes: [TimedHome], area: Region, promise: Minutes) -> Int {
  homes.count(home => not area.includes(home.place) and is_on_time(home.seconds, promise))
}

pub fn Tally.misplaced(self) -> Int { @late + @missed }

pub fn Tally.count_of(self, verdict: Verdict) -> Size {
  match verdict {
    :served => @served
    :late => @late
    :missed => @missed
    :left_out => @left_out
  }
}

// The page reads each figure by its verdict.
pub proof fn figures_match_their_labels(verdicts: [Verdict], verdict: Verdict) {
  claim Tally.of(verdicts).count_of(verdict) == verdicts.count_of(verdict)
}

pub fn Tally.included(self) -> Int { @served + @late }
pub fn Tally.total(self) -> Int { @served + @late + @missed + @left_out }
