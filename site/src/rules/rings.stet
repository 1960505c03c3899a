// A polygon that's reshaped one corner at a time, by the search for corners or by rounding.
import ./geometry { Point, corner_after, corner_before, is_edge_clear, is_on_edge }
import ./region { Region, lie_apart, lies_inside }

// The outer ring comes first. So long as a corner is moved only if `can_move` and cut only if
// `can_cut`, each ring stays simple, and the holes stay inside the outer ring and clear of each
// other.
pub type Rings { pub readonly all: List<List<Point>> }

pub data Corner { ring: Int, index: Int }

pub fn Rings.new(polygon: Region) -> Rings { Rings { all: polygon.rings() } }

pub fn Rings.region(self) -> Region { Region { outer: @all[0], holes: @all[1..] } }

pub fn Rings.corners(self) -> List<Corner> {
  var corners = List<Corner>()
  for ring, points in @all {
    for index in 0..points.size { corners.push(Corner { ring, index }) }
  }

  corners
}

pub fn Rings.place_of(self, corner: Corner) -> Point { @all[corner.ring][corner.index] }

// The two edges that meet at a corner, if it were at this place.
pub fn Rings.bend(self, corner: Corner, place: Point) -> [Point; 3] {
  ring = @all[corner.ring]
  [corner_before(ring, corner.index), place, corner_after(ring, corner.index)]
}

// The triangle that cutting a corner would add or take away, as a closed path.
pub fn Rings.ear(self, corner: Corner) -> [Point; 4] {
  [before, place, after] = @bend(corner, @place_of(corner))
  [before, place, after, before]
}

pub fn Rings.touched_count(self, corner: Corner, place: Point, homes: [Point]) -> Int {
  [before, _, after] = @bend(corner, place)
  homes.count(home => is_on_edge(home, before, place) or is_on_edge(home, place, after))
}

pub fn Rings.can_move(self, corner: Corner, to: Point) -> Bool {
  var moved = copy @all[corner.ring]
  moved[corner.index] = to
  is_edge_clear(moved, corner.index)
    and is_edge_clear(moved, (corner.index - 1).floor_mod(moved.size))
    and @has_room_for(corner.ring, moved)
}

pub fn Rings.can_cut(self, corner: Corner) -> Bool {
  rest = @all[corner.ring][..corner.index] + @all[corner.ring][corner.index + 1..]
  rest.size >= 3
    and is_edge_clear(rest, (corner.index - 1).floor_mod(rest.size))
    and @has_room_for(corner.ring, rest)
}

// Whether the ring, if it had these corners, would keep to its side of all the others.
fn Rings.has_room_for(self, ring: Int, corners: [Point]) -> Bool {
  if ring == 0 { return @all[1..].all(hole => lies_inside(hole, corners)) }
  for other in 1..@all.size {
    if other != ring and not lie_apart(@all[other], corners) { return false }
  }

  lies_inside(corners, @all[0])
}

pub fn Rings.move(edit self, corner: Corner, to: Point) { @all[corner.ring][corner.index] = to }

pub fn Rings.cut(edit self, corner: Corner) { _ = @all[corner.ring].remove(corner.index) }

// The holes are numbered from 1. Returns the one that's gone.
pub fn Rings.fill_in(edit self, hole: Int) -> List<Point> { @all.remove(hole) }
