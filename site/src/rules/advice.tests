import codec
import math { pi }
import sha256
import ../town/builder
import ./curve { Curve, handles_round }
import ./drafting
import ./geojson
import ./geometry { Point }
import ./plan { Plan }
import ./polygon

const center = Point { x: 18_000, y: 13_500 }

fn circle(handle_count: Size) -> Zone {
  Zone(Curve.circle(center, 1000.0, handle_count) else panic("it fits on the map"))
}

fn Suggestion.move(self) -> Move {
  :move(move) = @remedy else panic("it isn't a move")
  move
}

fn home(meters: F64, angle: F64, seconds: Int?) -> TimedHome {
  TimedHome { place: center.moved(meters, angle), seconds }
}

test "the nearest handle is sent out for quick homes, however few handles there are" {
  zone = circle(each(3, 4, 12, 40))
  homes = [home(1040.0, -pi / 2.0, 60), home(1060.0, -pi / 2.0, 60)]
  best = suggest(zone, homes, 5, :balance)[0]
  expect not best.move().is_new
    and best.tally == Tally { served: 2, late: 0, missed: 0, left_out: 0 }
}

test "a handle is pulled in past a home that can't be reached" {
  best = suggest(circle(12), [home(950.0, 0.0, none), home(500.0, 0.0, 60)], 5, :balance)[0]
  expect best.tally == Tally { served: 1, late: 0, missed: 0, left_out: 1 }
}

test "nothing is suggested when every home is on the right side" {
  expect suggest(circle(12), [home(900.0, 0.0, 60), home(1100.0, 0.0, 999)], 5, :balance).is_empty()
  expect suggest(circle(12), [], 5, :balance).is_empty()
}

test "the priority decides whether two quick homes are worth a slow one that shares their plot" {
  homes = [home(1050.0, 0.0, 60), home(1050.0, 0.0, 60), home(1050.0, 0.0, 999)]
  expect suggest(circle(12), homes, 5, :punctuality).is_empty()
  expect suggest(circle(12), homes, 5, :reach)[0].tally.served == 2
}

test "a handle is added where no move would do" {
  // Each of the four handles is pinned between quick homes and slow ones.
  pins = [0.0, 1.0, 2.0, 3.0].flat_map(quarter => {
    angle = quarter * pi / 2.0
    List.filled(20, home(995.0, angle, 60)) + List.filled(20, home(1005.0, angle, 999))
  })

  best = suggest(circle(4), pins + List.filled(10, home(1300.0, pi / 4.0, 60)), 5, :balance)[0]
  expect best.move().is_new and best.move().handle == 2 and best.tally.misplaced() == 0
  expect best.move().from == circle(4).boundary.middle_of(1)
}

test "one far home isn't worth a spike, though a street of them is" {
  expect suggest(circle(40), [home(1400.0, 0.0, 60)], 5, :balance).is_empty()
  expect not suggest(circle(40), List.filled(30, home(1400.0, 0.0, 60)), 5, :balance).is_empty()
}

fn with_cut_out(zone: Zone, meters_east: F64, radius: F64, handle_count: Size = 6) -> Zone {
  zone.with_cut_out(handles_round(center.moved(meters_east, 0.0), radius, handle_count))
}

test "a cut-out's handle is sent out for slow homes, and pulled in past quick ones" {
  zone = with_cut_out(with_cut_out(circle(12), -500.0, 90.0), 0.0, each(90.0, 150.0), each(3, 6))
  radius = zone.cut_outs[1].handles[0].meters_to(center)
  wrong = each(home(radius + 20.0, -pi / 2.0, none), home(radius - 15.0, -pi / 2.0, 60))
  best = suggest(zone, List.filled(2, wrong), 5, :balance)[0]
  expect best.move().curve_id == :cut_out(1) and best.tally.misplaced() == 0
  expect best.zone.boundary == zone.boundary and best.zone.cut_outs[0] == zone.cut_outs[0]
}

test "the boundary isn't pulled through a cut-out, but still goes as far as it may" {
  zone = with_cut_out(circle(12), 750.0, 60.0)
  homes = List.filled(3, home(950.0, 0.0, none))
    + List.filled(9, home(750.0, 0.0, none))
    + List.filled(30, home(620.0, 0.0, none))
  expect suggest(zone, homes, 5, :balance).any(it => it.move().curve_id == :boundary)
}

// The quick homes all round it keep the boundary from coming in for it.
fn slow_pocket() -> List<TimedHome> {
  List.filled_by(240, step => home(300.0 + 600.0 * F64(step % 2), pi * F64(step) / 120.0, 60))
    + [home(30.0, 0.0, none), home(30.0, 2.0, 999), home(30.0, 4.0, 999)]
}

test "a slow pocket is cut out, but only once there's no handle to move" {
  best = suggest(circle(12), slow_pocket(), 5, :balance)[0]
  expect best.remedy is :cut_out(_) and best.zone.cut_outs.size == 1 and best.tally.misplaced() == 0
  found = suggest(circle(12), slow_pocket() + [home(1040.0, -pi / 2.0, 60)], 5, :balance)
  expect not found.is_empty() and found.all(it => it.remedy is :move(_))
}

test "no sixth cut-out is suggested" {
  var zone = circle(12)
  for step in 0..5 {
    expect suggest(zone, slow_pocket(), 5, :balance)[0].remedy is :cut_out(_)
    zone = zone.with_cut_out(handles_round(center.moved(700.0, F64(step) + 0.1), 30.0, 3))
  }

  expect suggest(zone, slow_pocket(), 5, :balance).is_empty()
}

test "a cut-out that's too small to move off its quick home is removed" {
  zone = with_cut_out(with_cut_out(circle(12), -500.0, 90.0), 0.0, 52.0)

  // Any move of a handle would take in one of the homes around it.
  around = List.filled_by(72, step => home(56.0, pi * F64(step) / 36.0, 60))
  best = suggest(zone, around + [home(0.0, 0.0, 60)], 5, :balance)[0]
  expect best.remedy == :remove(1) and best.zone.cut_outs == zone.cut_outs[..1]
}

fn digest(text: Str) -> Text { codec.hex(sha256.sha256(text))[..12] }

// The digests guard the searches against any change to their answers, which the claims would allow.
// One is of every move that's suggested on the way from the circle to the first cut-out, and the
// other of that zone's file at each limit. Take new ones only if a search is meant to change.
test "the moves up to a fit's first cut-out, and that zone's files, match their digests" {
  set_time_limit(120s)
  (seed, priority, move_count, moves_digest, files_digest) = each(
    (1, Priority.balance, 24, "d567addf990c", "4dd653fa37af"),
    (3, Priority.punctuality, 22, "05e9f23c10b5", "c0b7fd15d8ae"),
  )
  town = builder.build(seed)
  homes = survey.time_homes(town.homes, town.rides_from(Plan(seed).kitchens, []))
  var zone = Plan(seed).zone(), moves = "", files = ""
  for _ in 0..move_count {
    found = suggest(zone, homes, 5, priority)
    for move in found.map(it => it.move()) {
      moves.add("{move.handle} {move.is_new} {move.to.x} {move.to.y};")
    }

    zone = found[0].zone
  }

  drafts = drafting.draft(zone.region(), town.homes)
  for limit in 3..=80 {
    chosen =
      polygon.choose(drafts, limit, 6, zone.region(), town.homes) else panic("there's no file")
    files.add(geojson.write(chosen, town.name, 5))
  }

  expect digest(moves) == moves_digest and digest(files) == files_digest
  expect suggest(zone, homes, 5, priority)[0].remedy is :cut_out(_)
}
