// Simplifies a zone into polygons that keep as many homes on the same side as they can. It only
// proposes, and polygon.stet decides.
//
// Corners are cut one at a time, always the one that's missed least. Whenever that puts homes on
// the wrong side, the corners near them are nudged, on or off the curve, to win them back. A hole
// is filled in once that does better than cutting as many corners elsewhere.
import ./corner_limit { fewest_corners }
import ./gauge { Gauge, Wish }
import ./geometry { Point }
import ./region { Region }
import ./rings { Corner, Rings }

const direction_count = 12
const nudge_meters = [4.0, 10.0, 22.0, 45.0, 90.0, 180.0]

// An edge that runs right through a home only has to miss it by a hair.
const sidestep_meters = [0.2, 0.5]

// The gauge always holds the rings.
type Search { rings: Rings, gauge: Gauge }

// At most one polygon for each number of corners, from `most` down to the fewest.
pub fn simplify(zone: Region, homes: [Point], most: Int) -> List<Region> {
  wishes = homes.map(place => Wish { place, wants_inside: zone.includes(place) })

  // The searches that have come down to each number of corners. Only the best of them goes on.
  var waiting = List.filled(zone.corner_count() + 1, List<Search>())
  waiting[zone.corner_count()].push(Search { rings: Rings(zone), gauge: Gauge(wishes, zone) })
  var polygons = List<Region>()
  for count in reverse fewest_corners..waiting.size {
    var rivals = replace(edit waiting[count], [])
    if count <= most {
      for edit rival in rivals { rival.tidy(homes) }
    }

    var search = rivals.min_by(it => (it.gauge.cost, -it.rings.all.size)) else continue
    found = search.rings.region()

    // A hole may leave no room to step round a home, and a polygon with fewer corners then serves.
    if count <= most and (found.holes.is_empty() or not homes.any(home => found.touches(home))) {
      polygons.push(found)
    }

    corner = search.corner_to_cut()
    if (count <= most or corner is none) and search.hole_to_fill() is some(hole) {
      waiting[count - search.rings.all[hole].size].push(search.without_hole(hole))
    }

    search.cut(corner else continue)
    waiting[count - 1].push(search)
  }

  polygons
}

// Among the corners that cost the same, it's the one with the smallest ear.
fn Search.corner_to_cut(edit self) -> Corner? {
  var best: (Corner, Int)? = none
  areas = @rings.corners().map(it => (it, area_of(@rings.ear(it))))
  for (corner, _) in areas.sorted_by(it => it.1) {
    cost = @gauge.cost_with(@rings.ear(corner))
    if best is some((_, least)) and least <= cost { continue }
    if not @rings.can_cut(corner) { continue }
    best = (corner, cost)
    if cost <= @gauge.cost { break }
  }

  best.map(it => it.0)
}

fn area_of(ear: [Point]) -> Int { geometry.turn(ear[0], ear[1], ear[2]).abs() }

fn Search.cut(edit self, corner: Corner) {
  @gauge.flip(@rings.ear(corner))
  @rings.cut(corner)
}

// The hole that wins the fewest homes for each of its corners.
fn Search.hole_to_fill(self) -> Int? {
  List
    .filled_by(@rings.all.size - 1, index => index + 1)
    .min_by(hole => 1000 * (@without_hole(hole).gauge.cost - @gauge.cost) / @rings.all[hole].size)
}

fn Search.without_hole(self, hole: Int) -> Search {
  var filled = copy self
  filled.gauge.flip_ring(filled.rings.fill_in(hole))
  filled
}

fn Search.tidy(edit self, homes: [Point]) {
  @polish()
  for corner in @rings.corners() { @sidestep(corner, homes) }
}

fn Search.polish(edit self) {
  while @gauge.cost > 0 {
    cost = @gauge.cost
    wrong = @gauge.wrong_places()
    for corner in @rings.corners() {
      if wrong.any(home => is_near(home, @rings.bend(corner, @rings.place_of(corner)))) {
        @nudge(corner)
      }
    }

    if @gauge.cost == cost { return }
  }
}

// Whether the home is in the box around these points, or just outside it.
fn is_near(home: Point, points: [Point]) -> Bool {
  margin = 500
  points.any(it => it.x - margin <= home.x)
    and points.any(it => it.x + margin >= home.x)
    and points.any(it => it.y - margin <= home.y)
    and points.any(it => it.y + margin >= home.y)
}

// Moves a corner to the nearest of the places that cost least.
fn Search.nudge(edit self, corner: Corner) {
  start = @rings.place_of(corner)
  var best = start, least = @gauge.cost
  @gauge.flip(@rings.bend(corner, start))
  for place in start.circles(nudge_meters, direction_count) {
    cost = @gauge.cost_with(@rings.bend(corner, place))
    if cost < least and @rings.can_move(corner, place) { (best, least) = (place, cost) }
  }

  @rings.move(corner, best)
  @gauge.flip(@rings.bend(corner, best))
}

// Moves a corner so that its edges touch as few homes as they can, and then cost as little.
fn Search.sidestep(edit self, corner: Corner, homes: [Point]) {
  start = @rings.place_of(corner)
  var best = start, least = (@rings.touched_count(corner, start, homes), @gauge.cost)
  if least.0 == 0 { return }
  @gauge.flip(@rings.bend(corner, start))
  for place in start.circles(sidestep_meters, direction_count) {
    harm =
      (@rings.touched_count(corner, place, homes), @gauge.cost_with(@rings.bend(corner, place)))
    if harm < least and @rings.can_move(corner, place) { (best, least) = (place, harm) }
  }

  @rings.move(corner, best)
  @gauge.flip(@rings.bend(corner, best))
}
