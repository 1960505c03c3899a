// A second way to work out what the page should show. It never looks at the page, and is kept apart
// from the rules that it checks, however alike they look.
import graph
import math { pi }
import ../rules/geometry { Point }
import ../rules/plan { Plan }
import ../rules/survey { Verdict }
import ../town/builder

// Each home's riding time, by the graph library's search and with the speeds written out again.
pub fn expected_seconds(plan: Plan) -> List<Int?> {
  town = builder.build(plan.seed)
  var edges = List<(Int, Int)>(), costs = List<u32>()
  for street in town.streets.filter(street => not plan.closed_bridges.has(street.name)) {
    speed = match street.kind {
      :lane => 12.0
      :avenue => 18.0
      :bridge => 15.0
    }

    for step in 1..street.spots.size {
      (from, to) = (street.spots[step - 1], street.spots[step])
      cost = u32(
        (town.spots[from].meters_to(town.spots[to]) * 3.6 / speed).round().to_int_clamped(1, 999)
      )
      edges.push((from, to))
      costs.push(cost)
      if street.is_one_way { continue }
      edges.push((to, from))
      costs.push(cost)
    }
  }

  network = graph.Network.from_edges(town.spots.size, edges) else panic("a street leads nowhere")
  starts = plan.kitchens.map(kitchen => town.spots.find(kitchen) else panic("it's at no junction"))
  paths = network.shortest_paths(starts, costs)
  town.homes.map(home => paths.cost(home.spot))
}

// Adds up the angles that the ring's edges fill, as seen from the point.
pub fn is_encircled(ring: [Point], point: Point) -> Bool {
  var angle = 0.0
  for index, from in ring {
    to = ring[(index + 1) % ring.size]
    (ax, ay, bx, by) = (from.x - point.x, from.y - point.y, to.x - point.x, to.y - point.y)
    (cross, dot) = (ax * by - ay * bx, ax * bx + ay * by)
    if cross == 0 and dot <= 0 { return true }
    angle += F64(cross).atan2(F64(dot))
  }

  angle.abs() > pi
}

// A point is on an edge if the ends lie in opposite directions from it, or it's at one of them.
pub fn lies_on(ring: [Point], point: Point) -> Bool {
  for index, from in ring {
    to = ring[(index + 1) % ring.size]
    (ax, ay, bx, by) = (from.x - point.x, from.y - point.y, to.x - point.x, to.y - point.y)
    if ax * by == ay * bx and ax * bx + ay * by <= 0 { return true }
  }

  false
}

pub fn is_within(outer: [Point], holes: [List<Point>], point: Point) -> Bool {
  is_encircled(outer, point)
    and holes.all(hole => lies_on(hole, point) or not is_encircled(hole, point))
}

// The verdicts for these rings, and the rest of this plan.
pub fn verdicts_within(outer: [Point], holes: [List<Point>], plan: Plan) -> List<Verdict> {
  times = expected_seconds(plan)
  var verdicts = List<Verdict>()
  for index, home in builder.build(plan.seed).homes {
    is_quick = (times[index] else 1_000_000) <= 60 * plan.promise
    verdicts.push(match (is_within(outer, holes, home.place), is_quick) {
      (true, true) => :served
      (true, false) => :late
      (false, true) => :missed
      (false, false) => :left_out
    })
  }

  verdicts
}

// A ride as the table of homes gives it.
pub fn ride_text(seconds: Int?) -> Text {
  ride = seconds else return "No route"
  "{ride / 60}:{(ride % 60).zero_pad(2)}"
}
