import ./geometry { Coordinate }

fn at(x: Coordinate, y: Coordinate) -> Point { Point { x, y } }

const square = Region { outer: [at(0, 0), at(10, 0), at(10, 10), at(0, 10)] }

fn verdicts(place: Point, times: [Int?]) -> List<Verdict> {
  judge(times.map(seconds => TimedHome { place, seconds }), square, 5)
}

test "a ride of exactly the promise is on time, and one a second longer isn't" {
  expect verdicts(at(5, 5), [some(300), some(301)]) == [:served, :late]
  expect verdicts(at(15, 5), [some(300), some(301)]) == [:missed, :left_out]
}

test "a home that can't be reached is late if it's included" {
  expect verdicts(at(5, 5), [none]) == [:late] and verdicts(at(15, 5), [none]) == [:left_out]
}

test "a home in a hole is excluded, and one that's right on its ring isn't" {
  holed = Region { ..square, holes: [[at(2, 2), at(8, 2), at(5, 8)]] }
  homes = [at(5, 4), at(5, 2)].flat_map(place => [
    TimedHome { place, seconds: 60 },
    TimedHome { place, seconds: none },
  ])
  expect judge(homes, holed, 5) == [:missed, :left_out, :served, :late]
}

test "a home next door to the kitchen is late if the road goes the long way round" {
  legs = [
    Leg { from: 1, to: 0, seconds: 5 },
    Leg { from: 0, to: 2, seconds: 200 },
    Leg { from: 2, to: 1, seconds: 200 },
  ]
  homes = [
    Home { address: "1 Near Street", place: at(1, 1), spot: 1 },
    Home { address: "2 Far Street", place: at(90, 90), spot: 2 },
  ]
  expect judge(time_homes(homes, Rides(3, legs, [0])), square, 5) == [:late, :missed]
}

expect Tally.of([:late, :missed, :late, :left_out, :late, :missed])
  == Tally { served: 0, late: 3, missed: 2, left_out: 1 }
