// Builds a town from a seed. The same seed always gives the same town.
import random { Rng }
import ./layout { Layout, Link }
import ./names
import ./terrain { Node, Terrain }
import ./town { Home, Street, Town }

// How far along a block the two stops are, and how far back from the street a home stands.
const stop_shares = [0.36, 0.64]
const setback_blocks = 0.18

type Builder { terrain: Terrain, layout: Layout, town: Town, junctions: Map<Node, Size> = Map() }

// The land and the street plan that a seed gives, and the numbers that come after them.
pub fn survey_land(seed: Int) -> (Terrain, Layout, Rng) {
  var rng = random.new(seed)
  terrain = Terrain(edit rng)
  layout = Layout(terrain, edit rng)
  (terrain, layout, rng)
}

pub fn build(seed: Int) -> Town {
  (terrain, layout, numbers) = survey_land(seed)
  var rng = copy numbers
  town = Town { name: names.town(edit rng), spots: [], streets: [], homes: [] }
  var builder = Builder { terrain, layout, town }
  for link in layout.links { builder.add_street(link, edit rng) }
  builder.town
}

fn Builder.add_street(edit self, link: Link, edit rng: Rng) {
  var spots: List<Size> = [@junction_at(link.from)]
  for share in stop_shares {
    column = F64(link.from.column) + share * F64(link.to.column - link.from.column)
    row = F64(link.from.row) + share * F64(link.to.row - link.from.row)
    spots.push(@town.spots.size)
    @town.spots.push(@terrain.place(column, row))
    if link.kind != :bridge { @add_homes(link, column, row, edit rng) }
  }

  spots.push(@junction_at(link.to))
  @town.streets.push(Street {
    name: name_of(link),
    kind: link.kind,
    is_one_way: link.is_one_way,
    spots,
  })
}

fn Builder.junction_at(edit self, node: Node) -> Size {
  if @junctions.get(node) is some(spot) { return spot }
  @junctions[node] = @town.spots.size
  @town.spots.push(@terrain.place_of(node))
  @town.spots.size - 1
}

// Each side of the newest stop may get a home. Odd numbers are on one side, and even on the other.
fn Builder.add_homes(edit self, link: Link, column: F64, row: F64, edit rng: Rng) {
  spot = @town.spots.size - 1
  along = if link.runs_east_west() { column } else { row }
  for side, setback in [-setback_blocks, setback_blocks] {
    (home_column, home_row) = if link.runs_east_west() {
      (column, row + setback)
    } else {
      (column + setback, row)
    }

    if not rng.chance(@density(home_column, home_row)) { continue }
    number = 2 * (2.0 * along).floor().to_int_clamped(0, 999) + side + 1
    place = @terrain.place(home_column, home_row)
    @town.homes.push(Home { address: "{number} {name_of(link)}", place, spot })
  }
}

// The chance that a plot has a home. It's highest where the creek meets the river.
fn Builder.density(self, column: F64, row: F64) -> F64 {
  past_river = (column - F64(@terrain.river_column) - 0.5).abs()
  past_creek = (row - F64(@terrain.creek_row) - 0.5).abs()
  from_island = @terrain.blocks_from_island(column, row)
  is_by_creek = past_creek < 0.5 and @terrain.is_on_creek_side(column.round().to_int_clamped(0, 99))
  if past_river < 0.5 or is_by_creek or @layout.is_in_park(column, row) { return 0.0 }
  if from_island < 1.0 { return 0.75 }
  max(0.8 - 0.035 * (past_river * past_river + past_creek * past_creek).sqrt(), 0.25)
}

fn name_of(link: Link) -> Text {
  word = if link.runs_east_west() {
    names.row(link.from.row)
  } else {
    names.column(link.from.column)
  }

  match link.kind {
    :bridge => "{word} Bridge"
    :avenue => "{word} Avenue"
    :lane => if link.runs_east_west() { "{word} Street" } else { "{word} Lane" }
  }
}
