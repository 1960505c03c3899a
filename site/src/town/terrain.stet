// The lie of the land. A town is planned on a square grid, which is then bent onto the map.
//
// The river and the creek each run between two lines of the grid, and the grid bends with them. So
// the streets follow the banks, and only a bridge ever crosses the water.
import math { tau }
import random { Rng }
import ../rules/geometry { Point, map_height, map_width, units_per_meter }

pub const column_count = 30
pub const row_count = 24

const block_meters = 146.0
const river_gap_meters = 110.0
const creek_gap_meters = 55.0

// The lake, and the park around it, reach this many blocks from the middle of the island.
pub const lakeside_blocks = 2.3

// A crossing of two lines of the grid.
pub data Node { column: Int, row: Int }

data Wave { meters: F64, blocks: F64, phase: F64 }

fn Wave.random(edit rng: Rng, meters: F64, blocks: F64) -> Wave {
  Wave {
    meters: meters * (0.75 + 0.5 * rng.float()),
    blocks: blocks * (0.85 + 0.3 * rng.float()),
    phase: tau * rng.float(),
  }
}

fn Wave.at(self, blocks: F64) -> F64 { @meters * (@phase + tau * blocks / @blocks).sin() }

pub type Terrain {
  // The river runs just east of this column, and the creek just south of this row.
  pub readonly river_column: Int,
  pub readonly creek_row: Int,
  pub readonly is_creek_east: Bool,
  // The island is the block to the south-east of this node.
  pub readonly island: Node,
  tilt: F64,
  river_bends: Wave,
  creek_bends: Wave,
  sway_across: Wave,
  sway_down: Wave,
  outskirts: Wave,
}

pub fn Terrain.new(edit rng: Rng) -> Terrain {
  river_column = rng.between(13, 15)
  creek_row = rng.between(10, 12)
  is_creek_east = rng.chance(0.5)
  Terrain {
    river_column,
    creek_row,
    is_creek_east,
    island: Node {
      column: river_column + if is_creek_east { -6 } else { 6 },
      row: creek_row + if rng.chance(0.5) { -3 } else { 3 },
    },
    tilt: 0.44 * (rng.float() - 0.5),
    river_bends: Wave.random(edit rng, 150.0, 15.0),
    creek_bends: Wave.random(edit rng, 70.0, 10.0),
    sway_across: Wave.random(edit rng, 45.0, 13.0),
    sway_down: Wave.random(edit rng, 55.0, 17.0),
    outskirts: Wave.random(edit rng, 70.0, 1.0 / 5.0),
  }
}

// Where a place on the grid falls on the map. It may be between the lines.
pub fn Terrain.place(self, column: F64, row: F64) -> Point {
  past_river = column - F64(@river_column) - 0.5
  past_creek = row - F64(@creek_row) - 0.5
  east = (column - F64(column_count - 1) / 2.0) * block_meters
    + river_gap_meters * past_river.clamp(-0.5, 0.5)
    + @river_bends.at(row) * fade(past_river / 7.0)
    + @sway_across.at(row + 0.6 * column)
  south = (row - F64(row_count - 1) / 2.0) * block_meters
    + creek_gap_meters * past_creek.clamp(-0.5, 0.5)
    + @creek_bends.at(column) * fade(past_creek / 4.0)
    + @sway_down.at(column - 0.5 * row)
  Point.near(
    F64(map_width / 2) + units_per_meter * (east * @tilt.cos() - south * @tilt.sin()),
    F64(map_height / 2) + units_per_meter * (east * @tilt.sin() + south * @tilt.cos()),
  )
}

// Falls smoothly from 1, at no distance, toward 0.
fn fade(distance: F64) -> F64 { (-distance * distance).exp() }

pub fn Terrain.place_of(self, node: Node) -> Point { @place(F64(node.column), F64(node.row)) }

// The town is a rounded box with a ragged edge, and keeps clear of the sides of the map.
pub fn Terrain.is_in_town(self, point: Point) -> Bool {
  east = F64(point.x - map_width / 2) / units_per_meter
  south = F64(point.y - map_height / 2) / units_per_meter
  ragged = @outskirts.at(south.atan2(east) / tau)
  (across, down) = (east.abs() / (1840.0 + ragged), south.abs() / (1340.0 + ragged))
  across * across * across + down * down * down < 1.0
}

pub fn Terrain.blocks_from_island(self, column: F64, row: F64) -> F64 {
  (across, down) = (column - F64(@island.column) - 0.5, row - F64(@island.row) - 0.5)
  (across * across + down * down).sqrt()
}

pub fn Terrain.is_on_island(self, node: Node) -> Bool {
  @blocks_from_island(F64(node.column), F64(node.row)) < 1.0
}

pub fn Terrain.is_dry(self, node: Node) -> Bool {
  @is_on_island(node) or @blocks_from_island(F64(node.column), F64(node.row)) > lakeside_blocks
}

pub fn Terrain.is_on_creek_side(self, column: Int) -> Bool {
  (column > @river_column) == @is_creek_east
}
