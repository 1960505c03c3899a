// Suggests handle moves. Each one is tried in full first, so it does just what it says.
import json { Json }
import ./gauge { Wish }
import ./handle_search { Move }
import ./survey { Minutes, Tally, TimedHome, is_on_time, judge }
import ./zone { Zone }

// What each kind of mistake costs.
pub table Priority | label: Str    | late_weight: Int | missed_weight: Int {
  punctuality      | "Punctuality" | 3                | 1
  balance          | "Balance"     | 1                | 1
  reach            | "Reach"       | 1                | 3
}

pub Priority is Json

pub fn Priority.cost_of(self, tally: Tally) -> Int {
  // These are the words under Favor.
  claim result == match self {
    :punctuality => 3 * tally.late + tally.missed
    :balance => tally.late + tally.missed
    :reach => tally.late + 3 * tally.missed
  }

  @late_weight * tally.late + @missed_weight * tally.missed
}

const most_suggestions = 3

// `zone` and `tally` are what there will be once the move is made.
pub data Suggestion { move: Move, zone: Zone, tally: Tally }

pub fn suggest(
  zone: Zone,
  homes: [TimedHome],
  promise: Minutes,
  priority: Priority,
) -> List<Suggestion> {
  claim every it in result { after_move(zone, it.move) == it.zone }
  claim every it in result { does_as_it_says(it.move, zone, it.zone) }
  claim every it in result { it.tally == tally_for(it.zone, homes, promise) }
  claim every it in result {
    priority.cost_of(it.tally) < priority.cost_of(tally_for(zone, homes, promise))
  }

  // Whatever the priority, a suggestion always mends one kind of mistake or the other.
  claim every it in result {
    it.tally.late < tally_for(zone, homes, promise).late
      or it.tally.missed < tally_for(zone, homes, promise).missed
  }

  cost = priority.cost_of(tally_for(zone, homes, promise))
  var suggestions = List<Suggestion>()
  for move in handle_search.propose(zone, wishes_of(homes, promise, priority)) {
    if suggestions.any(it => are_alike(it.move, move)) { continue }
    moved = after_move(zone, move) else continue
    tally = tally_for(moved, homes, promise)
    if priority.cost_of(tally) < cost { suggestions.push(Suggestion { move, zone: moved, tally }) }

    if suggestions.size == most_suggestions { break }
  }

  suggestions
}

// One handle goes from where the move says to where it says, and the others, on every curve, stay
// where they were.
spec fn does_as_it_says(move: Move, before: Zone, after: Zone) -> Bool {
  if not (move.fits(before) and after.has(move.border)) { return false }
  (at, handles, moved) = (move.handle, before.curve(move.border).handles, after.curve(move.border))
  rest = if move.is_new { handles[at..] } else { handles[at + 1..] }
  moved.handles == handles[..at] + [move.to] + rest
    and after.boundary == before.boundary_with(move.border, moved)
    and after.cut_outs == before.cut_outs_with(move.border, moved)
}

fn tally_for(zone: Zone, homes: [TimedHome], promise: Minutes) -> Tally {
  claim result.late == survey.slow_count(homes, zone.region(), promise)
  claim result.missed == survey.missed_count(homes, zone.region(), promise)

  Tally.of(judge(homes, zone.region(), promise))
}

fn after_move(zone: Zone, move: Move) -> Zone? {
  drawn = zone.curve(move.border)
  edited = if move.is_new {
    (try drawn.with_span_split(move.handle - 1)).with_handle_moved(move.handle, move.to)
  } else {
    drawn.with_handle_moved(move.handle, move.to)
  }

  zone.with_curve(move.border, edited) catch _ { return none }
}

// Two moves that end close together would mend the same homes.
fn are_alike(a: Move, b: Move) -> Bool {
  (a.border, a.handle, a.is_new) == (b.border, b.handle, b.is_new) or a.to.meters_to(b.to) < 300.0
}

fn wishes_of(homes: [TimedHome], promise: Minutes, priority: Priority) -> List<Wish> {
  homes.map(home => {
    wants_inside = is_on_time(home.seconds, promise)
    weight = if wants_inside { priority.missed_weight } else { priority.late_weight }
    Wish { place: home.place, wants_inside, weight }
  })
}
