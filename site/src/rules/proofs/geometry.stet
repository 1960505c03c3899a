// Why the code's quick tests agree with what it means for edges to share a point.
part of geometry

proof fn meeting_is_found(a: Point, b: Point, c: Point, d: Point, shares: Shares) {
  require meet_at(a, b, c, d, shares)
  claim edges_meet(a, b, c, d)

  Shares { first, second, whole } = shares

  // The shared point is in the box around each edge.
  lies_between(a.x, b.x, first, whole)
  lies_between(a.y, b.y, first, whole)
  lies_between(c.x, d.x, second, whole)
  lies_between(c.y, d.y, second, whole)

  // It's on both lines too, so each edge reaches the other's.
  meeting_straddles(a, b, c, d, shares)
  meeting_straddles(c, d, a, b, Shares { first: second, second: first, whole })
}

proof fn lies_between(from: Int, to: Int, share: Int, whole: Int) {
  require 0 <= share <= whole
  claim min(from, to) * whole <= from * (whole - share) + to * share <= max(from, to) * whole
}

proof fn meeting_straddles(a: Point, b: Point, c: Point, d: Point, shares: Shares) {
  require meet_at(a, b, c, d, shares)
  claim straddles(a, b, c, d)

  prove turn(a, b, c) * (shares.whole - shares.second) + turn(a, b, d) * shares.second == 0

  lies_between(turn(a, b, c), turn(a, b, d), shares.second, shares.whole)
}

// How far along its edge a point is, measured in whichever direction the edge goes.
spec fn shares_to(point: Point, from: Point, to: Point) -> (Int, Int) {
  if from.x != to.x { return ((point.x - from.x).abs(), (to.x - from.x).abs()) }
  if from.y != to.y { return ((point.y - from.y).abs(), (to.y - from.y).abs()) }
  (0, 1)
}

proof fn point_is_met(point: Point, from: Point, to: Point, other: Point) {
  require is_on_edge(point, from, to)

  (share, whole) = (shares_to(point, from, to).0, shares_to(point, from, to).1)
  claim meet_at(from, to, point, other, Shares { first: share, second: 0, whole })
  claim meet_at(from, to, other, point, Shares { first: share, second: whole, whole })
  claim meet_at(point, other, from, to, Shares { first: 0, second: share, whole })
  claim meet_at(other, point, from, to, Shares { first: whole, second: share, whole })
}

proof fn found_is_meeting(a: Point, b: Point, c: Point, d: Point) {
  require edges_meet(a, b, c, d)
  claim any shares: Shares { meet_at(a, b, c, d, shares) }

  if turn(a, b, c) != turn(a, b, d) {
    lines_cross(a, b, c, d)
  } else {
    // Parallel edges that meet have an end of one on the other.
    if is_on_edge(c, a, b) {
      point_is_met(c, a, b, d)
    } else if is_on_edge(d, a, b) {
      point_is_met(d, a, b, c)
    } else {
      point_is_met(a, c, d, b)
    }
  }
}

// This is Cramer's rule.
proof fn lines_cross(a: Point, b: Point, c: Point, d: Point) {
  require straddles(a, b, c, d) and straddles(c, d, a, b) and turn(a, b, c) != turn(a, b, d)
  claim meet_at(a, b, c, d, Shares {
    first: turn(c, d, a).abs(),
    second: turn(a, b, c).abs(),
    whole: (turn(a, b, c) - turn(a, b, d)).abs(),
  })
}

// Two edges that are joined at b can only meet again if one doubles back along the other.
proof fn doubles_back(a: Point, b: Point, c: Point, shares: Shares) {
  require meet_at(a, b, b, c, shares) and (shares.first < shares.whole or shares.second > 0)
  claim is_on_edge(c, a, b) or is_on_edge(a, b, c)

  (back, on) = (shares.whole - shares.first, shares.second)
  if back >= on {
    meeting_is_found(b, c, a, a, Shares { first: on, second: 0, whole: back })
  } else {
    // The second edge is the shorter, so its far end is on the first.
    meeting_is_found(a, b, c, c, Shares { first: on - back, second: 0, whole: on })
  }
}

proof fn clash_is_meeting(ring: [Point], first: Int, second: Int) {
  require 0 <= first < second < ring.size
  claim edges_clash(ring, first, second) == not meet_only_at_joint(ring, first, second)

  (a, b) = (ring[first], corner_after(ring, first))
  (c, d) = (ring[second], corner_after(ring, second))
  if second == first + 1 {
    if is_on_edge(d, a, b) { point_is_met(d, a, b, c) }
    if is_on_edge(a, c, d) { point_is_met(a, c, d, b) }
    prove every shares: Shares {
      if meet_at(a, b, c, d, shares) and (shares.first < shares.whole or shares.second > 0) {
        edges_clash(ring, first, second)
      }
    } by {
      doubles_back(a, b, d, shares)
    }
  } else if first == 0 and second == ring.size - 1 {
    if is_on_edge(c, a, b) { point_is_met(c, a, b, d) }
    if is_on_edge(b, c, d) { point_is_met(b, c, d, a) }
    prove every shares: Shares {
      if meet_at(a, b, c, d, shares) and (shares.first > 0 or shares.second < shares.whole) {
        edges_clash(ring, first, second)
      }
    } by {
      doubles_back(c, a, b, Shares { ..shares, first: shares.second, second: shares.first })
    }
  } else if edges_meet(a, b, c, d) {
    found_is_meeting(a, b, c, d)
  } else {
    prove every shares: Shares {
      if meet_at(a, b, c, d, shares) { edges_meet(a, b, c, d) }
    } by {
      meeting_is_found(a, b, c, d, shares)
    }
  }
}

proof fn edge_is_judged(ring: [Point], edge: Int, point: Point) {
  require 0 <= edge < ring.size

  (from, to) = (ring[edge], corner_after(ring, edge))
  claim is_on_edge(point, from, to) == is_on_ring_at(ring, edge, point)
  claim is_crossed_east_of(point, from, to) == passes_east_of(ring, edge, point)

  if is_on_edge(point, from, to) { point_is_met(point, from, to, point) }
  prove every shares: Shares {
    if meet_at(from, to, point, point, shares) { is_on_edge(point, from, to) }
  }
}

proof fn edge_pair_is_judged(ring: [Point], edge: Int, other: [Point], other_edge: Int) {
  require 0 <= edge < ring.size and 0 <= other_edge < other.size

  (a, b) = (ring[edge], corner_after(ring, edge))
  (c, d) = (other[other_edge], corner_after(other, other_edge))
  claim edges_meet(a, b, c, d) == share_a_point_at(ring, edge, other, other_edge)

  if edges_meet(a, b, c, d) { found_is_meeting(a, b, c, d) }
  prove every shares: Shares {
    if meet_at(a, b, c, d, shares) { edges_meet(a, b, c, d) }
  } by {
    meeting_is_found(a, b, c, d, shares)
  }
}
