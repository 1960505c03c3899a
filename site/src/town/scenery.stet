// The water and the greenery. They're only drawn, and no ride depends on them.
import math { tau }
import random { Rng }
import ../rules/geometry { Point }
import ./builder
import ./terrain { Node, Terrain, column_count, lakeside_blocks, row_count }

pub data Scenery {
  river: List<Point>,
  creek: List<Point>,
  lake: List<Point>,
  island: List<Point>,
  greens: List<List<Point>>,
  trees: List<Point>,
}

// The river and the creek run on past the grid by this many blocks, to get well off the map.
const overrun = 14.0

pub fn Scenery.new(seed: Int) -> Scenery {
  (terrain, layout, numbers) = builder.survey_land(seed)
  var rng = copy numbers
  (river, creek) = (F64(terrain.river_column) + 0.5, F64(terrain.creek_row) + 0.5)
  spring = if terrain.is_creek_east { F64(column_count) + overrun } else { -overrun }
  Scenery {
    river: course(terrain, (river, -overrun), (river, F64(row_count) + overrun)),
    creek: course(terrain, (river, creek), (spring, creek)),
    lake: shore(terrain, 1.85, 0.13),
    island: shore(terrain, 1.1, 0.04),
    greens: layout.parks.map(park => lawn(terrain, park))
      + [shore(terrain, lakeside_blocks - 0.2, 0.05)],
    trees: plant_trees(terrain, layout.parks, edit rng),
  }
}

// A line that's straight on the grid, and so bends on the map.
fn course(terrain: Terrain, from: (F64, F64), to: (F64, F64)) -> List<Point> {
  List.filled_by(161, step => {
    share = F64(step) / 160.0
    terrain.place(from.0 + share * (to.0 - from.0), from.1 + share * (to.1 - from.1))
  })
}

// A wavy ring around the middle of the island.
fn shore(terrain: Terrain, blocks: F64, waviness: F64) -> List<Point> {
  List.filled_by(72, step => {
    angle = tau * F64(step) / 72.0
    radius = blocks + waviness * ((3.0 * angle).sin() + 0.5 * (5.0 * angle + 1.0).sin())
    terrain.place(
      F64(terrain.island.column) + 0.5 + radius * angle.cos(),
      F64(terrain.island.row) + 0.5 + radius * angle.sin(),
    )
  })
}

fn lawn(terrain: Terrain, park: Node) -> List<Point> {
  [
    (-1.0, -1.0), (0.0, -1.0), (1.0, -1.0), (1.0, 0.0), (1.0, 1.0), (0.0, 1.0), (-1.0, 1.0),
    (-1.0, 0.0),
  ].map(
    ((east, south)) => terrain.place(F64(park.column) + 0.8 * east, F64(park.row) + 0.8 * south)
  )
}

fn plant_trees(terrain: Terrain, parks: [Node], edit rng: Rng) -> List<Point> {
  var trees = List<Point>()
  for park in parks {
    for _ in 0..12 {
      (east, south) = (1.3 * (rng.float() - 0.5), 1.3 * (rng.float() - 0.5))
      trees.push(terrain.place(F64(park.column) + east, F64(park.row) + south))
    }
  }

  trees
}
