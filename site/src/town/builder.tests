type Seed = Int where 1 <= it <= 999_999

expect build(7) == build(7) and build(7).homes != build(8).homes

test "every home has an address of its own, and stands on the map beside its stop" (seed: Seed) {
  set_time_limit(120s)
  town = build(seed)
  expect 900 < town.homes.size < 1400
  expect Set.of(town.homes.map(home => home.address)).size == town.homes.size
  expect Set.of(town.bridges().map(bridge => bridge.name)).size == 5
  for home in town.homes {
    expect home.place.is_on_map() and home.place.meters_to(town.spots[home.spot]) < 50.0
  }
}

// Each plot is built on by chance, so a rare town has just under a thousand homes.
expect build(580_200).homes.size == 997
