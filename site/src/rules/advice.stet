// Suggests handle moves, and then cut-outs. Each one is tried in full first, so it does just what
// it says.
import json { Json }
import ./gauge { Wish }
import ./handle_search { Move }
import ./pocket_search { Pocket }
import ./survey { Minutes, Tally, TimedHome, is_on_time, judge }
import ./zone { Zone, most_cut_outs }

// What each kind of mistake costs.
pub table Priority | label: Str    | late_weight: Int | missed_weight: Int {
  punctuality      | "Punctuality" | 3                | 1
  balance          | "Balance"     | 1                | 1
  reach            | "Reach"       | 1                | 3
}

pub Priority is Json

pub fn Priority.cost_of(self, tally: Tally) -> Int {
  // These are the words under Favor.
  claim result == match self {
    :punctuality => 3 * tally.late + tally.missed
    :balance => tally.late + tally.missed
    :reach => tally.late + 3 * tally.missed
  }

  @late_weight * tally.late + @missed_weight * tally.missed
}

const most_suggestions = 3

pub type Remedy = move(Move) | cut_out(Pocket) | remove(Size)

// `zone` and `tally` are what there will be once the remedy is made.
pub data Suggestion { remedy: Remedy, zone: Zone, tally: Tally }

pub fn suggest(
  zone: Zone,
  homes: [TimedHome],
  promise: Minutes,
  priority: Priority,
) -> List<Suggestion> {
  claim every it in result { after(zone, it.remedy) == it.zone }
  claim every it in result { does_as_it_says(it.remedy, zone, it.zone) }
  claim every it in result { it.tally == tally_for(it.zone, homes, promise) }
  claim every it in result {
    priority.cost_of(it.tally) < priority.cost_of(tally_for(zone, homes, promise))
  }

  // Whatever the priority, a suggestion always mends one kind of mistake or the other.
  claim every it in result {
    it.tally.late < tally_for(zone, homes, promise).late
      or it.tally.missed < tally_for(zone, homes, promise).missed
  }

  // A list that has a move in it adds no cut-out, and removes none.
  claim (every it in result { it.remedy is :move(_) })
    or every it in result { it.remedy is not :move(_) }

  wishes = wishes_of(homes, promise, priority)
  moves = handle_search.propose(zone, wishes).map(move => Remedy.move(move))
  suggestions = first_that_help(moves, zone, homes, promise, priority)
  if not suggestions.is_empty() { return suggestions }

  // A removal comes first, since it makes room for a better cut-out.
  removals = List.filled_by(zone.cut_outs.size, index => Remedy.remove(index))
  pockets = if zone.cut_outs.size < most_cut_outs {
    pocket_search.propose(zone, wishes)
  } else {
    []
  }

  first_that_help(
    removals + pockets.map(pocket => Remedy.cut_out(pocket)),
    zone,
    homes,
    promise,
    priority,
  )
}

fn first_that_help(
  remedies: [Remedy],
  zone: Zone,
  homes: [TimedHome],
  promise: Minutes,
  priority: Priority,
) -> List<Suggestion> {
  claim every it in result {
    (any tried in remedies { identical(tried, it.remedy) })
      and after(zone, it.remedy) == it.zone
      and it.tally == tally_for(it.zone, homes, promise)
      and priority.cost_of(it.tally) < priority.cost_of(tally_for(zone, homes, promise))
  }

  cost = priority.cost_of(tally_for(zone, homes, promise))
  var suggestions = List<Suggestion>()
  for remedy in remedies {
    invariant every it in suggestions {
      (any tried in remedies { identical(tried, it.remedy) })
        and after(zone, it.remedy) == it.zone
        and it.tally == tally_for(it.zone, homes, promise)
        and priority.cost_of(it.tally) < cost
    }

    if suggestions.any(it => are_alike(it.remedy, remedy)) { continue }
    changed = after(zone, remedy) else continue
    tally = tally_for(changed, homes, promise)
    if priority.cost_of(tally) < cost {
      suggestions.push(Suggestion { remedy, zone: changed, tally })
    }

    if suggestions.size == most_suggestions { break }
  }

  suggestions
}

spec fn does_as_it_says(remedy: Remedy, before: Zone, changed: Zone) -> Bool {
  match remedy {
    :move(move) => moves_as_it_says(move, before, changed)
    :cut_out(pocket) => changed.is_cut_from(before, pocket.handles())
    :remove(index) => index < before.cut_outs.size
      and changed.boundary == before.boundary
      and changed.cut_outs == before.cut_outs[..index] + before.cut_outs[index + 1..]
  }
}

// One handle goes from where the move says to where it says, and the others, on every curve, stay
// where they were.
spec fn moves_as_it_says(move: Move, before: Zone, changed: Zone) -> Bool {
  if not (move.fits(before) and changed.has(move.curve_id)) { return false }
  (at, handles, moved) =
    (move.handle, before.curve(move.curve_id).handles, changed.curve(move.curve_id))
  rest = if move.is_new { handles[at..] } else { handles[at + 1..] }
  moved.handles == handles[..at] + [move.to] + rest
    and changed.boundary == before.boundary_with(move.curve_id, moved)
    and changed.cut_outs == before.cut_outs_with(move.curve_id, moved)
}

fn tally_for(zone: Zone, homes: [TimedHome], promise: Minutes) -> Tally {
  claim result.late == survey.slow_count(homes, zone.region(), promise)
  claim result.missed == survey.missed_count(homes, zone.region(), promise)

  Tally.of(judge(homes, zone.region(), promise))
}

fn after(zone: Zone, remedy: Remedy) -> Zone? {
  match remedy {
    :move(move) => after_move(zone, move)
    :cut_out(pocket) => zone.with_cut_out(pocket.handles()) catch _ { return none }
    :remove(index) => zone.without_cut_out(index)
  }
}

fn after_move(zone: Zone, move: Move) -> Zone? {
  drawn = zone.curve(move.curve_id)
  edited = if move.is_new {
    (try drawn.with_span_split(move.handle - 1)).with_handle_moved(move.handle, move.to)
  } else {
    drawn.with_handle_moved(move.handle, move.to)
  }

  zone.with_curve(move.curve_id, edited) catch _ { return none }
}

// Two remedies that end close together would mend the same homes.
fn are_alike(first: Remedy, second: Remedy) -> Bool {
  match (first, second) {
    (:move(a), :move(b)) => (a.curve_id, a.handle, a.is_new) == (b.curve_id, b.handle, b.is_new)
      or a.to.meters_to(b.to) < 300.0
    (:cut_out(a), :cut_out(b)) => a.center.meters_to(b.center) < 300.0
    else => false
  }
}

fn wishes_of(homes: [TimedHome], promise: Minutes, priority: Priority) -> List<Wish> {
  homes.map(home => {
    wants_inside = is_on_time(home.seconds, promise)
    weight = if wants_inside { priority.missed_weight } else { priority.late_weight }
    Wish { place: home.place, wants_inside, weight }
  })
}
