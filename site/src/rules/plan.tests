fn expect_kitchens_reach_the_town(seed: Seed) {
  town = builder.build(seed)
  for kitchen in Plan(seed).kitchens {
    expect town.snap(kitchen) == kitchen
    homes = survey.time_homes(town.homes, town.rides_from([kitchen], []))
    expect homes.count(home => home.seconds is none) < homes.size / 10
  }
}

test "each first kitchen is at a junction, and can reach nearly every home" (seed: Seed) {
  set_time_limit(120s)
  expect_kitchens_reach_the_town(seed)
}

test "a first kitchen avoids the corner with no way out that's nearest its site in town 5" {
  expect_kitchens_reach_the_town(5)
}

test "any change to the map is work, and any change at all makes another plan" {
  start = Plan(1)
  moved =
    start.boundary.with_handle_moved(0, Point { x: 18_000, y: 2699 }) else panic("it has room")
  cut = start.zone().with_cut_out_round(center)
  (changed, is_work) = each(
    (start.with_zone(cut), true),
    (Plan { ..start, boundary: moved }, true),
    (Plan { ..start, kitchens: start.kitchens[..1] }, true),
    (Plan { ..start, kitchens: Plan(2).kitchens }, true),
    (Plan { ..start, closed_bridges: ["Cedar Bridge"] }, true),
    (Plan { ..start, promise: 8 }, false),
    (Plan { ..start, priority: :reach }, false),
    (Plan { ..start, corner_limit: 30 }, false),
    (Plan { ..start, decimal_places: 5 }, false),
    (Plan(2), false),
  )
  expect start.is_untouched() and changed.is_untouched() == not is_work
  expect changed.is_same_as(changed)
  expect not changed.is_same_as(start) and not start.is_same_as(changed)
}

test "a saved plan's cut-outs read back, unless they're too many or out of place" {
  start = Plan(1)
  (places, is_allowed) = each(
    ([12, 15, 18, 21, 24].list(), true),
    ([9, 12, 15, 18, 21, 24].list(), false),
    ([12, 13].list(), false),
    ([12, 2].list(), false),
  )
  handles = places.map(x => curve.handles_round(Point { ..center, x: x * 1000 }, 90.0, 6))
  text = json.encode(start).replace(`"cut_outs":[]`, `"cut_outs":` + json.encode(handles))
  read_back = json.try_decode<Plan>(text)
  expect read_back.map(plan => plan.cut_outs.map(it => it.handles))
    == if is_allowed { some(handles) } else { none }
}
