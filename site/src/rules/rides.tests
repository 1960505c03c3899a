fn leg(from: Size, to: Size, seconds: LegSeconds) -> Leg { Leg { from, to, seconds } }

test "a one-way street is ridden only one way, even if the way round is far longer" {
  rides = Rides(3, [leg(1, 0, 5), leg(0, 2, 60), leg(2, 1, 70)], [0])
  expect rides.seconds_to(1) == 130
  expect rides.route_to(1) == some([leg(0, 2, 60), leg(2, 1, 70)])
}

test "a spot is served by whichever kitchen is quicker" {
  rides = Rides(4, [leg(0, 1, 10), leg(1, 2, 10), leg(3, 2, 15), leg(2, 1, 10)], [0, 3])
  expect rides.seconds_to(1) == 10 and rides.seconds_to(2) == 15 and rides.seconds_to(3) == 0
  expect rides.route_to(3) is some(route) and route.is_empty()
}

test "a spot that no street leads to has no time and no route" {
  rides = Rides(2, [leg(1, 0, 5)], [0])
  expect rides.seconds_to(1) is none and rides.route_to(1) is none
  expect Rides(2, [leg(1, 0, 5)], []).seconds_to(0) is none
}

type Spot = Int where 0 <= it <= 5

// This model tries every route that visits no spot twice.
fn quickest(legs: [Leg], from: Int, to: Int, visited: [Int]) -> Int? {
  if from == to { return 0 }
  onward = legs.filter(it => it.from == from and not visited.has(it.to))
  onward.filter_map(it => it.seconds + try quickest(legs, it.to, to, visited + [it.to])).min()
}

test "times agree with trying every route" (drawn: [(Spot, Spot, LegSeconds); 12], kitchen: Spot) {
  legs = drawn.map(((from, to, seconds)) => leg(from, to, seconds))
  rides = Rides(6, legs, [kitchen])
  for spot in 0..6 {
    expect rides.seconds_to(spot) == quickest(legs, kitchen, spot, [kitchen])
  }
}
