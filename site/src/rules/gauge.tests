type Small = Int where 0 <= it <= 5

// Each home is just beside a place where a corner may be, and is often level with it.
fn corner(spot: (Small, Small)) -> Point { Point { x: spot.0 * 60, y: spot.1 * 60 } }

fn plain_cost(wishes: [Wish], ring: [Point]) -> Int {
  wishes
    .filter(wish => geometry.contains(ring, wish.place) != wish.wants_inside)
    .sum(wish => wish.weight)
}

test "the cost is that of judging every home, before and after a corner moves" (
  spots: [(Small, Small); 4],
  moved: (Small, Small),
  homes: List<((Small, Small), Bool, Small)>,
) {
  ring = spots.map(corner)
  var wishes = List<Wish>()
  for (spot, wants_inside, weight) in homes {
    wishes.push(Wish {
      place: Point { x: spot.0 * 60 + 1, y: spot.1 * 60 + 7 * (weight % 2) },
      wants_inside,
      weight,
    })
  }

  changed = [ring[0], corner(moved), ring[2], ring[3]]

  // A gauge doesn't answer for a home that's right on an edge.
  wishes.retain(wish => not lies_along(ring, wish.place) and not lies_along(changed, wish.place))

  var gauge = Gauge(wishes, Region { outer: ring })
  expect gauge.cost == plain_cost(wishes, ring)
  gauge.flip(ring[..3])
  expect gauge.cost_with(changed[..3]) == plain_cost(wishes, changed)
  expect gauge.cost_with(ring[..3]) == plain_cost(wishes, ring)
}

fn lies_along(ring: [Point], point: Point) -> Bool {
  [0, 1, 2, 3].any(
    i => ring[i] != ring[(i + 1) % 4] and geometry.turn(ring[i], ring[(i + 1) % 4], point) == 0
  )
}
