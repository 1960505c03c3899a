fn plan(seed: u16) -> (Terrain, Layout) {
  var rng = random.new(seed)
  terrain = Terrain(edit rng)
  layout = Layout(terrain, edit rng)
  (terrain, layout)
}

test "only a bridge crosses the river or the creek" (seed: u16) {
  (terrain, layout) = plan(seed)
  for link in layout.links {
    (from, to) = (link.from, link.to)
    over_river = (from.column > terrain.river_column) != (to.column > terrain.river_column)
    over_creek = (from.row > terrain.creek_row) != (to.row > terrain.creek_row)
      and terrain.is_on_creek_side(from.column)
    expect (link.kind == :bridge) == (over_river or over_creek)
  }
}

test "every town has five bridges, one of them one-way, and many one-way lanes" (seed: u16) {
  (_, layout) = plan(seed)
  expect layout.links.count(link => link.kind == :bridge) == 5
  expect layout.links.count(link => link.kind == :bridge and link.is_one_way) == 1
  expect layout.links.count(link => link.kind == :lane and link.is_one_way) > 80
}

test "the island has a ring of streets, and no way onto it" (seed: u16) {
  (terrain, layout) = plan(seed)
  expect layout.links.count(link => terrain.is_on_island(link.from)) == 4
  expect layout.links.all(link => terrain.is_on_island(link.from) == terrain.is_on_island(link.to))
}
