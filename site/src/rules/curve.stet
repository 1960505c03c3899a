// A smooth, closed curve that the manager draws, as a zone's boundary or as one of its cut-outs. An
// edit that would tangle it is refused.
import math { tau }
import ./geometry { Point, is_simple }
import ./spline

pub const fewest_handles = 3
pub const most_handles = 40

// Handles that were any closer would hide each other.
const least_meters_apart = 50.0

// `outline` is the curve traced as many short edges, which are what's drawn and what judges the
// homes.
pub type Curve { pub readonly handles: List<Point>, pub readonly outline: List<Point> }
  claim fewest_handles <= @handles.size <= most_handles
  claim every handle in @handles { handle.is_on_map() }
  claim @outline == spline.trace(@handles)
  claim is_simple(@outline)

// Only the handles are saved, and they're checked again when they're read back.
pub Curve is StandIn {
  fn stand_in(self) -> List<Point> { @handles }
  fn from_stand_in(take handles: List<Point>) -> Curve? { Curve.through(handles) }
}

// The limits are written out again, so that a slip in a constant would be noticed.
pub spec fn are_allowed(handles: [Point]) -> Bool {
  3 <= handles.size <= 40
    and (every handle in handles { 0 <= handle.x <= 36_000 and 0 <= handle.y <= 27_000 })
    and (every i, handle in handles { handle.meters_to(handles[(i + 1) % handles.size]) >= 50.0 })
    and geometry.never_meets_itself(spline.trace(handles))
}

pub fn Curve.through(take handles: List<Point>) -> Curve? {
  claim (result is not none) == are_allowed(handles)
  claim if result is some(curve) { curve.handles == handles }

  if not (fewest_handles <= handles.size <= most_handles) { return none }
  if not handles.all(handle => handle.is_on_map()) or is_crowded(handles) { return none }
  outline = spline.trace(handles)
  if not is_simple(outline) { return none }
  Curve { handles, outline }
}

fn is_crowded(handles: [Point]) -> Bool {
  for index, handle in handles {
    if handle.meters_to(geometry.corner_after(handles, index)) < least_meters_apart { return true }
  }

  false
}

// The handles go clockwise from due north.
pub fn handles_round(center: Point, meters: F64, count: Size) -> List<Point> {
  List.filled_by(count, index => center.moved(meters, tau * (F64(index) / F64(count) - 0.25)))
}

// A handle that would be off the map stops at its edge.
pub fn Curve.circle(center: Point, meters: F64, handle_count: Size) -> Curve? {
  Curve.through(handles_round(center, meters, handle_count).map(handle => handle.kept_on_map()))
}

// An edit gives just these handles, and is refused just if they aren't allowed.
spec fn is_edit_to(edited: Curve?, handles: [Point]) -> Bool {
  (edited is not none) == are_allowed(handles)
    and if edited is some(curve) { curve.handles == handles }
}

pub fn Curve.with_handle_moved(self, index: Size, to: Point) -> Curve? {
  require index < @handles.size
  claim is_edit_to(result, @handles[..index] + [to.kept_on_map()] + @handles[index + 1..])

  var handles = copy @handles
  handles[index] = to.kept_on_map()
  Curve.through(handles)
}

// The new handle comes just after the one that starts this span.
pub fn Curve.with_span_split(self, span: Size) -> Curve? {
  require span < @handles.size
  claim is_edit_to(
    result,
    @handles[..span + 1] + [@middle_of(span).kept_on_map()] + @handles[span + 1..],
  )

  var handles = copy @handles
  handles.insert(span + 1, @middle_of(span).kept_on_map())
  Curve.through(handles)
}

pub fn Curve.without_handle(self, index: Size) -> Curve? {
  require index < @handles.size
  claim is_edit_to(result, @handles[..index] + @handles[index + 1..])

  Curve.through(@handles[..index] + @handles[index + 1..])
}

pub fn Curve.middle_of(self, span: Size) -> Point {
  require span < @handles.size

  @outline[span * spline.points_per_span + spline.points_per_span / 2]
}
