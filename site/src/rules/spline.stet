// Traces the smooth, closed curve that runs through some handles.
//
// It's a centripetal Catmull-Rom spline, which makes no loops or cusps between two handles.
import ./geometry { Point }

pub const points_per_span = 16

// Span i runs from handle i to the next. Moving a handle bends two spans on each side of it.
pub fn trace(handles: [Point]) -> List<Point> {
  claim result.size == handles.size * points_per_span

  var points = List<Point>()
  for span in 0..handles.size { points.extend(trace_span(handles, span)) }
  points
}

// The points of one span, from its own handle up to just before the next.
pub fn trace_span(handles: [Point], span: Int) -> List<Point> {
  (before, from) = (geometry.corner_before(handles, span), handles[span])
  (to, after) = (geometry.corner_after(handles, span), handles[(span + 2) % handles.size])
  knots = (knot_gap(before, from), knot_gap(from, to), knot_gap(to, after))
  across = Cubic(before.x, from.x, to.x, after.x, knots)
  down = Cubic(before.y, from.y, to.y, after.y, knots)
  List.filled_by(points_per_span, step => {
    share = F64(step) / F64(points_per_span)
    Point.near(across.at(share), down.at(share))
  })
}

// Two handles in one place still get a gap, so that nothing is divided by zero.
fn knot_gap(from: Point, to: Point) -> F64 { max(from.meters_to(to), 0.01).sqrt() }

// One coordinate along a span, given by its value and its slope at each end.
data Cubic { start: F64, end: F64, start_slope: F64, end_slope: F64 }

fn Cubic.new(before: Int, from: Int, to: Int, after: Int, knots: (F64, F64, F64)) -> Cubic {
  Cubic {
    start: F64(from),
    end: F64(to),
    start_slope: knots.1 * slope(F64(from - before), knots.0, F64(to - from), knots.1),
    end_slope: knots.1 * slope(F64(to - from), knots.1, F64(after - to), knots.2),
  }
}

// The slope at a handle, from how far the curve rises over the gap on each side of it.
fn slope(rise_in: F64, gap_in: F64, rise_out: F64, gap_out: F64) -> F64 {
  rise_in / gap_in + rise_out / gap_out - (rise_in + rise_out) / (gap_in + gap_out)
}

fn Cubic.at(self, share: F64) -> F64 {
  rest = 1.0 - share
  @start * rest * rest * (1.0 + 2.0 * share)
    + @end * share * share * (1.0 + 2.0 * rest)
    + (@start_slope * rest - @end_slope * share) * share * rest
}
