// The street plan, drawn on the terrain's grid before that's bent onto the map.
import graph
import random { Rng }
import ./terrain { Node, Terrain, column_count, row_count }

pub table StreetKind | kilometers_an_hour: F64 {
  lane               | 12.0
  avenue             | 18.0
  bridge             | 15.0
}

// A street from one node to the next. If it's one-way, it's ridden from `from` to `to`.
pub data Link { from: Node, to: Node, kind: StreetKind, is_one_way: Bool }

pub fn Link.runs_east_west(self) -> Bool { @from.row == @to.row }

// A park fills the four blocks around its node.
pub data Layout { links: List<Link>, parks: List<Node> }

const most_parks = 5

pub fn Layout.new(terrain: Terrain, edit rng: Rng) -> Layout {
  parks = choose_parks(terrain, edit rng)
  var links = List<Link>()
  for (from, to) in neighbors() {
    if not [from, to].all(node => has_junction(terrain, node) and not parks.has(node)) { continue }
    if plan_link(terrain, from, to, edit rng) is some(link) { links.push(link) }
  }

  Layout { links: without_strays(terrain, links), parks }
}

// Each node paired with the one to its east, row by row, and then with the one to its south.
fn neighbors() -> List<(Node, Node)> {
  var pairs = List<(Node, Node)>()
  for row in 0..row_count {
    for column in 1..column_count {
      pairs.push((Node { column: column - 1, row }, Node { column, row }))
    }
  }

  for column in 0..column_count {
    for row in 1..row_count {
      pairs.push((Node { column, row: row - 1 }, Node { column, row }))
    }
  }

  pairs
}

fn has_junction(terrain: Terrain, node: Node) -> Bool {
  terrain.is_dry(node) and terrain.is_in_town(terrain.place_of(node))
}

fn is_avenue_row(terrain: Terrain, row: Int) -> Bool { [-5, 1, 6].has(row - terrain.creek_row) }

fn is_avenue_column(terrain: Terrain, column: Int) -> Bool {
  [-8, -3, 4, 9].has(column - terrain.river_column)
}

// Takes a node and its neighbor to the east or the south.
fn plan_link(terrain: Terrain, from: Node, to: Node, edit rng: Rng) -> Link? {
  runs_east = from.row == to.row
  is_avenue = if runs_east {
    is_avenue_row(terrain, from.row)
  } else {
    is_avenue_column(terrain, from.column)
  }

  if terrain.is_on_island(from) { return Link { from, to, kind: :lane, is_one_way: false } }
  if crosses_water(terrain, from, to) {
    if not is_avenue { return none }

    // The river's middle bridge is one-way, so the two banks aren't served alike.
    return Link { from, to, kind: :bridge, is_one_way: from.row == terrain.creek_row + 1 }
  }

  if is_avenue { return Link { from, to, kind: :avenue, is_one_way: false } }
  if is_in_old_town(terrain, from) and is_in_old_town(terrain, to) { return one_way_lane(from, to) }

  // The suburbs have gaps, which make for dead ends and detours.
  if rng.chance(0.22) { return none }
  Link { from, to, kind: :lane, is_one_way: false }
}

fn crosses_water(terrain: Terrain, from: Node, to: Node) -> Bool {
  if from.row == to.row { return from.column == terrain.river_column }
  from.row == terrain.creek_row and terrain.is_on_creek_side(from.column)
}

fn is_in_old_town(terrain: Terrain, node: Node) -> Bool {
  -3 <= node.column - terrain.river_column <= 4 and -5 <= node.row - terrain.creek_row <= 6
}

// Each of the old town's lanes runs the opposite way to the next.
fn one_way_lane(from: Node, to: Node) -> Link {
  line = if from.row == to.row { from.row } else { from.column }
  (start, end) = if line % 2 == 0 { (from, to) } else { (to, from) }
  Link { from: start, to: end, kind: :lane, is_one_way: true }
}

fn choose_parks(terrain: Terrain, edit rng: Rng) -> List<Node> {
  var parks = List<Node>()
  for _ in 0..60 {
    node = Node { column: rng.between(5, column_count - 6), row: rng.between(4, row_count - 5) }
    is_apart =
      parks.all(park => (park.column - node.column).abs() + (park.row - node.row).abs() > 6)
    if parks.size < most_parks and is_apart and suits_a_park(terrain, node) { parks.push(node) }
  }

  parks
}

fn suits_a_park(terrain: Terrain, node: Node) -> Bool {
  not is_in_old_town(terrain, node)
    and not is_avenue_row(terrain, node.row)
    and not is_avenue_column(terrain, node.column)
    and not (0 <= node.row - terrain.creek_row <= 1)
    and terrain.blocks_from_island(F64(node.column), F64(node.row)) > 4.0
    and terrain.is_in_town(terrain.place_of(node))
}

// The gaps may cut off a few streets. Only the island is meant to be like that, so the rest go.
fn without_strays(terrain: Terrain, links: [Link]) -> List<Link> {
  var districts = graph.UnionFind()
  for link in links {
    _ = districts.union(number_of(link.from), number_of(link.to))
  }

  labels = districts.labels(column_count * row_count)
  mainland = labels[number_of(Node { column: terrain.river_column, row: terrain.creek_row + 1 })]
  links.filter(link => labels[number_of(link.from)] == mainland or terrain.is_on_island(link.from))
}

fn number_of(node: Node) -> Size { node.row * column_count + node.column }

// Whether this place on the grid is in a park, where nothing is built.
pub fn Layout.is_in_park(self, column: F64, row: F64) -> Bool {
  @parks.any(park => (column - F64(park.column)).abs() < 1.0 and (row - F64(park.row)).abs() < 1.0)
}
