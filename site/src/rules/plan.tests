fn expect_kitchens_reach_the_town(seed: Seed) {
  town = builder.build(seed)
  for kitchen in Plan(seed).kitchens {
    expect town.snap(kitchen) == kitchen
    homes = survey.time_homes(town.homes, town.rides_from([kitchen], []))
    expect homes.count(home => home.seconds is none) < homes.size / 10
  }
}

test "each first kitchen is at a junction, and can reach nearly every home" (seed: Seed) {
  set_time_limit(120s)
  expect_kitchens_reach_the_town(seed)
}

test "a first kitchen avoids the corner with no way out that's nearest its site in town 5" {
  expect_kitchens_reach_the_town(5)
}
