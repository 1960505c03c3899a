// A running cost of the homes that are on the wrong side of a region, for searches that try many
// small changes to its rings.
//
// A home changes sides whenever an edge to its east comes or goes. So adding an edge and taking it
// away are the same flip, which only concerns the homes that are level with that edge. A home
// that's right on an edge may be misjudged, so a search's answer is always judged again in full.
import ./geometry { Point, is_crossed_east_of }
import ./region { Region }

// `weight` is what it costs to have this home on the wrong side.
pub data Wish { place: Point, wants_inside: Bool, weight: Int = 1 }

data Mark { place: Point, weight: Int, is_wrong: Bool }

// The marks are in order from north to south.
pub type Gauge { marks: List<Mark>, pub readonly cost: Int }

pub fn Gauge.new(wishes: [Wish], area: Region) -> Gauge {
  marks = wishes
    .map(wish => Mark { place: wish.place, weight: wish.weight, is_wrong: wish.wants_inside })
    .sorted_by(mark => mark.place.y)
  var gauge = Gauge { cost: marks.sum(mark => if mark.is_wrong { mark.weight } else { 0 }), marks }
  for ring in area.rings() { gauge.flip_ring(ring) }
  gauge
}

pub fn Gauge.flip_ring(edit self, ring: [Point]) { @flip(ring + ring.first_items(1)) }

// Adds the edges along a path, or takes them away if they're there already.
pub fn Gauge.flip(edit self, path: [Point]) {
  for step in 1..path.size { @flip_edge(path[step - 1], path[step]) }
}

fn Gauge.flip_edge(edit self, from: Point, to: Point) {
  (top, bottom) = (min(from.y, to.y), max(from.y, to.y))
  for index in @marks.partition_point(mark => mark.place.y < top)..@marks.size {
    edit mark = @marks[index]
    if mark.place.y >= bottom { return }
    if not is_crossed_east_of(mark.place, from, to) { continue }
    mark.is_wrong = not mark.is_wrong
    @cost += if mark.is_wrong { mark.weight } else { -mark.weight }
  }
}

// What the cost would be if this path closed the gap in the ring.
pub fn Gauge.cost_with(edit self, path: [Point]) -> Int {
  @flip(path)
  cost = @cost
  @flip(path)
  cost
}

pub fn Gauge.wrong_places(self) -> List<Point> {
  @marks.filter(mark => mark.is_wrong).map(mark => mark.place)
}
