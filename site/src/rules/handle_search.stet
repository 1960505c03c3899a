// Looks for places where a handle would leave fewer homes on the wrong side. It only proposes, and
// advice.stet decides.
import ./curve { Curve }
import ./gauge { Gauge, Wish }
import ./geometry { Point, meters_along }
import ./spline
import ./zone { CurveId, Zone }

const direction_count = 12
const homes_aimed_at = 30
const move_meters = [30.0, 70.0, 130.0, 210.0, 320.0, 480.0]

// Lengthening a curve by this much has to win a home, which keeps it from growing tentacles.
const meters_a_home = 500.0

// A kink of a right angle counts as this many homes, which keeps it from growing spikes.
const price_of_a_kink = 6.0

// A new handle counts against its move as this many homes.
const price_of_a_handle = 0.9

// The best place may turn out to tangle the curve, so each handle has a few in reserve.
const proposals_a_handle = 3

// If `is_new`, the handle is first added, by splitting the span before it.
pub data Move { curve_id: CurveId = :boundary, handle: Size, is_new: Bool, from: Point, to: Point }

// The words and the arrow start from `from`, so that has to be where the handle really starts.
pub spec fn Move.fits(self, zone: Zone) -> Bool {
  zone.has(@curve_id)
    and @to.is_on_map()
    and if @is_new {
      1 <= @handle <= zone.curve(@curve_id).handles.size
        and @from == zone.curve(@curve_id).middle_of(@handle - 1).kept_on_map()
    } else {
      zone.curve(@curve_id).handles.get(@handle) == @from
    }
}

// A handle that's to be tried in other places. `handles` has all of its curve's, even if it's new.
data Candidate { curve_id: CurveId, handles: [Point], handle: Size, is_new: Bool }

fn Candidate.move_to(self, to: Point) -> Move {
  Move { curve_id: @curve_id, handle: @handle, is_new: @is_new, from: @handles[@handle], to }
}

data Proposal { move: Move, worth: F64 }

// The most promising come first.
pub fn propose(zone: Zone, wishes: [Wish]) -> List<Move> {
  claim every move in result { move.fits(zone) }

  var proposals = List<Proposal>()
  var gauge = Gauge(wishes, zone.region())
  cost = gauge.cost
  for curve_id in zone.curve_ids() {
    drawn = zone.curve(curve_id)
    for handle in 0..drawn.handles.size {
      // The prover can find this by itself, but only after a long search.
      invariant every it in proposals { it.move.fits(zone) }

      existing = Candidate { curve_id, handles: drawn.handles, handle, is_new: false }
      proposals.extend(try_places(edit gauge, zone, existing, cost))

      var split = copy drawn.handles
      split.insert(handle + 1, drawn.middle_of(handle).kept_on_map())
      if split.size > curve_id.most_handles() { continue }
      var split_gauge = copy gauge
      split_gauge.flip_ring(drawn.outline)
      split_gauge.flip_ring(spline.trace(split))
      added = Candidate { curve_id, handles: split, handle: handle + 1, is_new: true }
      proposals.extend(try_places(edit split_gauge, zone, added, cost))
    }
  }

  proposals.sorted_by(proposal => -proposal.worth).map(proposal => proposal.move)
}

// The gauge holds the zone with the candidate's curve through its handles, and is left as it was.
fn try_places(
  edit gauge: Gauge,
  zone: Zone,
  candidate: Candidate,
  cost_to_beat: Int,
) -> List<Proposal> {
  claim every it in result { it.move == candidate.move_to(it.move.to.kept_on_map()) }

  Candidate { curve_id, handles, handle, is_new } = candidate
  stretch = stretch_around(handles, handle)
  allowance = untidiness(stretch) - if is_new { price_of_a_handle } else { 0.0 }
  var trial = handles.list(), proposals = List<Proposal>()
  from = handles[handle]
  places = from.circles(move_meters, direction_count) + places_past(from, gauge.wrong_places())
  gauge.flip(stretch)
  for to in places.map(place => place.kept_on_map()) {
    invariant every it in proposals { it.move == candidate.move_to(it.move.to.kept_on_map()) }

    trial[handle] = to
    bent = stretch_around(trial, handle)
    gain = cost_to_beat - gauge.cost_with(bent)
    if gain <= 0 { continue }
    price = untidiness(bent) - allowance
    if F64(gain) > price {
      proposals.push(Proposal { move: candidate.move_to(to), worth: F64(gain) - price })
    }
  }

  gauge.flip(stretch)
  proposals.sort_by(proposal => -proposal.worth)
  var kept = List<Proposal>()
  for proposal in proposals {
    if kept.size == proposals_a_handle { break }
    trial[handle] = proposal.move.to

    // Among cut-outs there's so little room that all of a handle's reserve might be refused.
    if zone.cut_outs.is_empty() or allows(zone, curve_id, trial) { kept.push(proposal) }
  }

  kept
}

fn allows(zone: Zone, curve_id: CurveId, handles: [Point]) -> Bool {
  _ = zone.with_curve(curve_id, Curve.through(handles)) catch _ { return false }
  true
}

// What a stretch of the curve costs in length and in sharp turns, counted in homes.
fn untidiness(stretch: [Point]) -> F64 {
  var kinks = 0.0
  for step in 2..stretch.size {
    turn = stretch[step - 1].angle_to(stretch[step]) - stretch[step - 2].angle_to(stretch[step - 1])
    kinks += 1.0 - turn.cos()
  }

  meters_along(stretch) / meters_a_home + kinks * price_of_a_kink
}

// A place just beyond each of the nearest homes that are on the wrong side.
fn places_past(center: Point, homes: [Point]) -> List<Point> {
  nearest = homes.sorted_by(home => center.meters_to(home))
  nearest.first_items(homes_aimed_at).map(home => home.moved(25.0, center.angle_to(home)))
}

// The part of the curve that bends when this handle moves.
fn stretch_around(handles: [Point], handle: Int) -> List<Point> {
  span_count = min(4, handles.size)
  var points = List<Point>()
  for step in 0..span_count {
    points.extend(spline.trace_span(handles, (handle - 2 + step).floor_mod(handles.size)))
  }

  points.push(handles[(handle - 2 + span_count).floor_mod(handles.size)])
  points
}
