fn terrain_of(seed: u16) -> Terrain {
  var rng = random.new(seed)
  Terrain(edit rng)
}

test "bending the grid never folds a block over or crushes it" (seed: u16) {
  terrain = terrain_of(seed)
  for column in 0..column_count {
    for row in 0..row_count {
      corner = terrain.place_of(Node { column, row })
      east = terrain.place_of(Node { column: column + 1, row })
      south = terrain.place_of(Node { column, row: row + 1 })
      expect geometry.turn(corner, east, south) > 0
      expect corner.meters_to(east) > 90.0 and corner.meters_to(south) > 90.0
    }
  }
}

test "the island is in town, with water all around it" (seed: u16) {
  terrain = terrain_of(seed)
  Node { column, row } = terrain.island
  expect terrain.is_in_town(terrain.place_of(terrain.island)) and terrain.is_dry(terrain.island)
  expect not terrain.is_dry(Node { column: column - 1, row })
  expect not terrain.is_dry(Node { column, row: row + 2 })
  expect not terrain.is_on_creek_side(column)
}
