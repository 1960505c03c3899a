// Suggests handle moves. Each one is tried in full first, so it does just what it says.
import json { Json }
import ./boundary { Boundary }
import ./gauge { Wish }
import ./handle_search { Move }
import ./survey { Minutes, Tally, TimedHome, is_on_time, judge }

// What each kind of mistake costs.
pub table Priority | label: Str    | late_weight: Int | missed_weight: Int {
  punctuality      | "Punctuality" | 3                | 1
  balance          | "Balance"     | 1                | 1
  reach            | "Reach"       | 1                | 3
}

pub Priority is Json

pub fn Priority.cost_of(self, tally: Tally) -> Int {
  // These are the words under Favor.
  claim result == match self {
    :punctuality => 3 * tally.late + tally.missed
    :balance => tally.late + tally.missed
    :reach => tally.late + 3 * tally.missed
  }

  @late_weight * tally.late + @missed_weight * tally.missed
}

const most_suggestions = 3

// `boundary` and `tally` are what there will be once the move is made.
pub data Suggestion { move: Move, boundary: Boundary, tally: Tally }

pub fn suggest(
  boundary: Boundary,
  homes: [TimedHome],
  promise: Minutes,
  priority: Priority,
) -> List<Suggestion> {
  claim every it in result { after_move(boundary, it.move) == it.boundary }

  // One handle goes from where the move says to where it says, and the others stay where they were.
  claim every it in result {
    (at, handles) = (it.move.handle, boundary.handles)
    rest = if it.move.is_new { handles[at..] } else { handles[at + 1..] }
    it.move.fits(boundary) and it.boundary.handles == handles[..at] + [it.move.to] + rest
  }

  claim every it in result { it.tally == tally_for(it.boundary, homes, promise) }
  claim every it in result {
    priority.cost_of(it.tally) < priority.cost_of(tally_for(boundary, homes, promise))
  }

  // Whatever the priority, a suggestion always mends one kind of mistake or the other.
  claim every it in result {
    it.tally.late < tally_for(boundary, homes, promise).late
      or it.tally.missed < tally_for(boundary, homes, promise).missed
  }

  cost = priority.cost_of(tally_for(boundary, homes, promise))
  var suggestions = List<Suggestion>()
  for move in handle_search.propose(boundary, wishes_of(homes, promise, priority)) {
    if suggestions.any(it => are_alike(it.move, move)) { continue }
    moved = after_move(boundary, move) else continue
    tally = tally_for(moved, homes, promise)
    if priority.cost_of(tally) < cost {
      suggestions.push(Suggestion { move, boundary: moved, tally })
    }

    if suggestions.size == most_suggestions { break }
  }

  suggestions
}

fn tally_for(boundary: Boundary, homes: [TimedHome], promise: Minutes) -> Tally {
  claim result.late == survey.slow_count(homes, boundary.outline, promise)
  claim result.missed == survey.missed_count(homes, boundary.outline, promise)

  Tally.of(judge(homes, boundary.outline, promise))
}

fn after_move(boundary: Boundary, move: Move) -> Boundary? {
  if not move.is_new { return boundary.with_handle_moved(move.handle, move.to) }
  (try boundary.with_span_split(move.handle - 1)).with_handle_moved(move.handle, move.to)
}

// Two moves that end close together would mend the same homes.
fn are_alike(a: Move, b: Move) -> Bool {
  (a.handle, a.is_new) == (b.handle, b.is_new) or a.to.meters_to(b.to) < 300.0
}

fn wishes_of(homes: [TimedHome], promise: Minutes, priority: Priority) -> List<Wish> {
  homes.map(home => {
    wants_inside = is_on_time(home.seconds, promise)
    weight = if wants_inside { priority.missed_weight } else { priority.late_weight }
    Wish { place: home.place, wants_inside, weight }
  })
}
