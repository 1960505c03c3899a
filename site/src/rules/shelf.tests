fn shelf_of(plans: [Plan]) -> Shelf {
  var shelf = Shelf()
  for plan in plans { shelf.put_on_top(plan) }
  shelf
}

// The plans differ only in their seeds.
fn seeds_after(seeds: [plan.Seed]) -> List<Int> {
  start = Plan(1)
  shelf_of(seeds.map(seed => Plan { ..start, seed })).plans.map(plan => plan.seed)
}

expect seeds_after([1, 2, 3, 2]) == [2, 3, 1]
expect seeds_after([1, 2, 3, 4, 5, 6, 7, 8, 9, 10, 11]) == [11, 10, 9, 8, 7, 6, 5, 4, 3, 2]
expect seeds_after([1, 2, 3, 4, 5, 6, 7, 8, 9, 10, 5]) == [5, 10, 9, 8, 7, 6, 4, 3, 2, 1]

test "a plan isn't listed again for having had its bridges closed in another order" {
  first = Plan { ..Plan(1), closed_bridges: ["Cedar Bridge", "Fisher Bridge"] }
  second = Plan { ..first, closed_bridges: first.closed_bridges.reversed() }
  expect shelf_of([first, second]).plans == [second]
}

test "a shelf reads back as it was written" {
  shelf = shelf_of([Plan(1), Plan { ..Plan(2), closed_bridges: ["Cedar Bridge"], promise: 7 }])
  expect json.decode<Shelf>(json.encode(shelf)) == shelf
}
