// Simplifies a zone into polygons that keep as many homes on the same side as they can. It only
// proposes, and polygon.stet decides.
//
// Corners are cut one at a time, always the one that's missed least. Whenever that puts homes on
// the wrong side, the corners near them are nudged, on or off the curve, to win them back. A hole
// is filled in once that does better than cutting as many corners elsewhere.
import ./gauge { Gauge, Wish }
import ./geometry { Point, corner_after, corner_before, is_edge_clear, is_on_edge }
import ./grid { DecimalPlaces }
import ./region { Region, lie_apart, lies_inside }

const direction_count = 12
const nudge_meters = [4.0, 10.0, 22.0, 45.0, 90.0, 180.0]

// An edge that runs right through a home only has to miss it by a hair.
const sidestep_meters = [0.2, 0.5]

// The outer ring comes first. The gauge always holds the rings, each ring is always simple, and the
// holes are always inside the outer ring and clear of each other.
type Search { rings: List<List<Point>>, gauge: Gauge }

data Corner { ring: Int, index: Int }

// At most one polygon for each number of corners, from `most` down to 3.
pub fn simplify(zone: Region, homes: [Point], most: Int) -> List<Region> {
  wishes = homes.map(place => Wish { place, wants_inside: zone.includes(place) })

  // The searches that have come down to each number of corners. Only the best of them goes on.
  var waiting = List.filled(zone.corner_count() + 1, List<Search>())
  waiting[zone.corner_count()].push(Search { rings: zone.rings(), gauge: Gauge(wishes, zone) })
  var polygons = List<Region>()
  for count in reverse 3..waiting.size {
    var rivals = replace(edit waiting[count], [])
    if count <= most {
      for edit rival in rivals { rival.tidy(homes) }
    }

    var search = rivals.min_by(it => (it.gauge.cost, -it.rings.size)) else continue
    found = Region { outer: search.rings[0], holes: search.rings[1..] }

    // A hole may leave no room to step round a home, and a polygon with fewer corners then serves.
    if count <= most and (found.holes.is_empty() or not homes.any(home => found.touches(home))) {
      polygons.push(found)
    }

    corner = search.corner_to_cut()
    if (count <= most or corner is none) and search.hole_to_fill() is some(hole) {
      waiting[count - search.rings[hole].size].push(search.without_hole(hole))
    }

    search.cut(corner else continue)
    waiting[count - 1].push(search)
  }

  polygons
}

// Rounds a polygon one corner at a time, so that it never tangles or touches a home. A corner gets
// a worse choice of place only when no corner can have a better one. It's none if one has no place.
pub fn round_with_care(polygon: Region, homes: [Point], decimals: DecimalPlaces) -> Region? {
  var search = Search { rings: polygon.rings(), gauge: Gauge([], polygon) }
  var choice = 0
  while choice < grid.choice_count {
    // Going backward, a corner that's cut doesn't renumber those that are still to come.
    waiting =
      search.corners().filter(it => not grid.has_point(search.place_of(it), decimals)).reversed()
    if waiting.is_empty() {
      return Region { outer: search.rings[0], holes: search.rings[1..] }
    }

    var has_moved = false
    for corner in waiting {
      place = grid.choices_for(search.place_of(corner), decimals)[choice]
      if search.move_if_safe(corner, place, homes) { has_moved = true }
      if has_moved and choice > 0 { break }
    }

    choice = if has_moved { 0 } else { choice + 1 }
  }

  none
}

// A corner that's moved onto its neighbor becomes one with it.
fn Search.move_if_safe(edit self, corner: Corner, to: Point, homes: [Point]) -> Bool {
  [before, _, after] = @bend(corner, to)
  is_cut = to == before or to == after
  has_room = if is_cut { @can_cut(corner) } else { @can_move(corner, to) }
  if not has_room or @touched_count(corner, to, homes) > 0 { return false }
  @gauge.flip(@bend(corner, @place_of(corner)))
  @rings[corner.ring][corner.index] = to
  @gauge.flip(@bend(corner, to))
  if is_cut { @cut(corner) }
  true
}

fn Search.corners(self) -> List<Corner> {
  var corners = List<Corner>()
  for ring, points in @rings {
    for index in 0..points.size { corners.push(Corner { ring, index }) }
  }

  corners
}

fn Search.place_of(self, corner: Corner) -> Point { @rings[corner.ring][corner.index] }

// The two edges that meet at a corner, if it were at this place.
fn Search.bend(self, corner: Corner, place: Point) -> [Point; 3] {
  ring = @rings[corner.ring]
  [corner_before(ring, corner.index), place, corner_after(ring, corner.index)]
}

// The triangle that cutting a corner would add or take away, as a closed path.
fn Search.ear(self, corner: Corner) -> [Point; 4] {
  [before, place, after] = @bend(corner, @place_of(corner))
  [before, place, after, before]
}

// Among the corners that cost the same, it's the one with the smallest ear.
fn Search.corner_to_cut(edit self) -> Corner? {
  var best: (Corner, Int)? = none
  for (corner, _) in @corners().map(it => (it, area_of(@ear(it)))).sorted_by(it => it.1) {
    cost = @gauge.cost_with(@ear(corner))
    if best is some((_, least)) and least <= cost { continue }
    if not @can_cut(corner) { continue }
    best = (corner, cost)
    if cost <= @gauge.cost { break }
  }

  best.map(it => it.0)
}

fn area_of(ear: [Point]) -> Int { geometry.turn(ear[0], ear[1], ear[2]).abs() }

fn Search.can_cut(self, corner: Corner) -> Bool {
  rest = @rings[corner.ring][..corner.index] + @rings[corner.ring][corner.index + 1..]
  rest.size >= 3
    and is_edge_clear(rest, (corner.index - 1).floor_mod(rest.size))
    and @has_room_for(corner.ring, rest)
}

// Whether the ring, if it had these corners, would keep to its side of all the others.
fn Search.has_room_for(self, ring: Int, corners: [Point]) -> Bool {
  if ring == 0 { return @rings[1..].all(hole => lies_inside(hole, corners)) }
  for other in 1..@rings.size {
    if other != ring and not lie_apart(@rings[other], corners) { return false }
  }

  lies_inside(corners, @rings[0])
}

fn Search.cut(edit self, corner: Corner) {
  @gauge.flip(@ear(corner))
  _ = @rings[corner.ring].remove(corner.index)
}

// The hole that wins the fewest homes for each of its corners.
fn Search.hole_to_fill(self) -> Int? {
  List
    .filled_by(@rings.size - 1, index => index + 1)
    .min_by(hole => 1000 * (@without_hole(hole).gauge.cost - @gauge.cost) / @rings[hole].size)
}

fn Search.without_hole(self, hole: Int) -> Search {
  var filled = copy self
  filled.gauge.flip_ring(filled.rings.remove(hole))
  filled
}

fn Search.tidy(edit self, homes: [Point]) {
  @polish()
  for corner in @corners() { @sidestep(corner, homes) }
}

fn Search.polish(edit self) {
  while @gauge.cost > 0 {
    cost = @gauge.cost
    wrong = @gauge.wrong_places()
    for corner in @corners() {
      if wrong.any(home => is_near(home, @bend(corner, @place_of(corner)))) { @nudge(corner) }
    }

    if @gauge.cost == cost { return }
  }
}

// Whether the home is in the box around these points, or just outside it.
fn is_near(home: Point, points: [Point]) -> Bool {
  margin = 500
  points.any(it => it.x - margin <= home.x)
    and points.any(it => it.x + margin >= home.x)
    and points.any(it => it.y - margin <= home.y)
    and points.any(it => it.y + margin >= home.y)
}

// Moves a corner to the nearest of the places that cost least.
fn Search.nudge(edit self, corner: Corner) {
  start = @place_of(corner)
  var best = start, least = @gauge.cost
  @gauge.flip(@bend(corner, start))
  for place in start.circles(nudge_meters, direction_count) {
    cost = @gauge.cost_with(@bend(corner, place))
    if cost < least and @can_move(corner, place) { (best, least) = (place, cost) }
  }

  @rings[corner.ring][corner.index] = best
  @gauge.flip(@bend(corner, best))
}

// Moves a corner so that its edges touch as few homes as they can, and then cost as little.
fn Search.sidestep(edit self, corner: Corner, homes: [Point]) {
  start = @place_of(corner)
  var best = start, least = (@touched_count(corner, start, homes), @gauge.cost)
  if least.0 == 0 { return }
  @gauge.flip(@bend(corner, start))
  for place in start.circles(sidestep_meters, direction_count) {
    harm = (@touched_count(corner, place, homes), @gauge.cost_with(@bend(corner, place)))
    if harm < least and @can_move(corner, place) { (best, least) = (place, harm) }
  }

  @rings[corner.ring][corner.index] = best
  @gauge.flip(@bend(corner, best))
}

fn Search.touched_count(self, corner: Corner, place: Point, homes: [Point]) -> Int {
  [before, _, after] = @bend(corner, place)
  homes.count(home => is_on_edge(home, before, place) or is_on_edge(home, place, after))
}

fn Search.can_move(self, corner: Corner, to: Point) -> Bool {
  var moved = copy @rings[corner.ring]
  moved[corner.index] = to
  is_edge_clear(moved, corner.index)
    and is_edge_clear(moved, (corner.index - 1).floor_mod(moved.size))
    and @has_room_for(corner.ring, moved)
}
