// Simplifies a curve into polygons that keep as many homes on the same side as they can. It only
// proposes, and polygon.stet decides.
//
// Corners are cut one at a time, always the one that's missed least. Whenever that puts homes on
// the wrong side, the corners near them are nudged, on or off the curve, to win them back.
import ./gauge { Gauge, Wish }
import ./geometry { Point, contains, corner_after, corner_before, is_edge_clear, is_on_edge }
import ./region { Region }

const direction_count = 12
const nudge_meters = [4.0, 10.0, 22.0, 45.0, 90.0, 180.0]

// An edge that runs right through a home only has to miss it by a hair.
const sidestep_meters = [0.2, 0.5]

// The gauge always holds the ring, and the ring is always simple.
type Search { ring: List<Point>, gauge: Gauge }

// One polygon for each number of corners, from `most` down to 3.
pub fn simplify(outline: [Point], homes: [Point], most: Int) -> List<List<Point>> {
  wishes = homes.map(place => Wish { place, wants_inside: contains(outline, place) })
  var search = Search { ring: outline, gauge: Gauge(wishes, Region { outer: outline }) }
  var polygons = List<List<Point>>()
  loop {
    if search.ring.size <= most {
      search.polish()
      for corner in 0..search.ring.size { search.sidestep(corner, homes) }
      polygons.push(search.ring)
    }

    if not search.cut_a_corner() { return polygons }
  }
}

// The two edges that meet at a corner, if it were at this place.
fn Search.bend(self, corner: Int, place: Point) -> [Point; 3] {
  [corner_before(@ring, corner), place, corner_after(@ring, corner)]
}

// The triangle that cutting a corner would add or take away, as a closed path.
fn Search.ear(self, corner: Int) -> [Point; 4] {
  before = corner_before(@ring, corner)
  [before, @ring[corner], corner_after(@ring, corner), before]
}

// Among the corners that cost the same, the one with the smallest ear goes.
fn Search.cut_a_corner(edit self) -> Bool {
  if @ring.size <= 3 { return false }
  var best: (Int, Int)? = none
  for corner in List.filled_by(@ring.size, it => it).sorted_by(it => area_of(@ear(it))) {
    cost = @gauge.cost_with(@ear(corner))
    if best is some((_, least)) and least <= cost { continue }
    if not @can_cut(corner) { continue }
    best = (corner, cost)
    if cost <= @gauge.cost { break }
  }

  (corner, _) = best else return false
  @gauge.flip(@ear(corner))
  _ = @ring.remove(corner)
  true
}

fn area_of(ear: [Point]) -> Int { geometry.turn(ear[0], ear[1], ear[2]).abs() }

fn Search.can_cut(self, corner: Int) -> Bool {
  rest = @ring[..corner] + @ring[corner + 1..]
  is_edge_clear(rest, (corner - 1).floor_mod(rest.size))
}

fn Search.polish(edit self) {
  while @gauge.cost > 0 {
    cost = @gauge.cost
    wrong = @gauge.wrong_places()
    for corner in 0..@ring.size {
      if wrong.any(home => is_near(home, @bend(corner, @ring[corner]))) { @nudge(corner) }
    }

    if @gauge.cost == cost { return }
  }
}

// Whether the home is in the box around these points, or just outside it.
fn is_near(home: Point, points: [Point]) -> Bool {
  margin = 500
  points.any(it => it.x - margin <= home.x)
    and points.any(it => it.x + margin >= home.x)
    and points.any(it => it.y - margin <= home.y)
    and points.any(it => it.y + margin >= home.y)
}

// Moves a corner to the nearest of the places that cost least.
fn Search.nudge(edit self, corner: Int) {
  start = @ring[corner]
  var best = start, least = @gauge.cost
  @gauge.flip(@bend(corner, start))
  for place in start.circles(nudge_meters, direction_count) {
    cost = @gauge.cost_with(@bend(corner, place))
    if cost < least and @can_move(corner, place) { (best, least) = (place, cost) }
  }

  @ring[corner] = best
  @gauge.flip(@bend(corner, best))
}

// Moves a corner so that its edges touch as few homes as they can, and then cost as little.
fn Search.sidestep(edit self, corner: Int, homes: [Point]) {
  start = @ring[corner]
  var best = start, least = (@touched_count(corner, start, homes), @gauge.cost)
  if least.0 == 0 { return }
  @gauge.flip(@bend(corner, start))
  for place in start.circles(sidestep_meters, direction_count) {
    harm = (@touched_count(corner, place, homes), @gauge.cost_with(@bend(corner, place)))
    if harm < least and @can_move(corner, place) { (best, least) = (place, harm) }
  }

  @ring[corner] = best
  @gauge.flip(@bend(corner, best))
}

fn Search.touched_count(self, corner: Int, place: Point, homes: [Point]) -> Int {
  (before, after) = (corner_before(@ring, corner), corner_after(@ring, corner))
  homes.count(home => is_on_edge(home, before, place) or is_on_edge(home, place, after))
}

fn Search.can_move(self, corner: Int, to: Point) -> Bool {
  var moved = copy @ring
  moved[corner] = to
  is_edge_clear(moved, corner) and is_edge_clear(moved, (corner - 1).floor_mod(moved.size))
}
