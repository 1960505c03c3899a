// The boundary that the manager draws. An edit that would tangle it is refused.
import math { tau }
import ./curve
import ./geometry { Point, is_simple }

pub const fewest_handles = 3
pub const most_handles = 40

// Handles that were any closer would hide each other.
const least_meters_apart = 50.0

pub type Boundary { pub readonly handles: List<Point>, pub readonly outline: List<Point> }
  claim fewest_handles <= @handles.size <= most_handles
  claim every handle in @handles { handle.is_on_map() }
  claim @outline == curve.trace(@handles)
  claim is_simple(@outline)

// Only the handles are saved, and they're checked again when they're read back.
pub Boundary is StandIn {
  fn stand_in(self) -> List<Point> { @handles }
  fn from_stand_in(take handles: List<Point>) -> Boundary? { Boundary.through(handles) }
}

// The limits are written out again, so that a slip in a constant would be noticed.
pub spec fn are_allowed(handles: [Point]) -> Bool {
  3 <= handles.size <= 40
    and (every handle in handles { 0 <= handle.x <= 36_000 and 0 <= handle.y <= 27_000 })
    and (every i, handle in handles { handle.meters_to(handles[(i + 1) % handles.size]) >= 50.0 })
    and geometry.never_meets_itself(curve.trace(handles))
}

pub fn Boundary.through(take handles: List<Point>) -> Boundary? {
  claim (result is not none) == are_allowed(handles)
  claim if result is some(boundary) { boundary.handles == handles }

  if not (fewest_handles <= handles.size <= most_handles) { return none }
  if not handles.all(handle => handle.is_on_map()) or is_crowded(handles) { return none }
  outline = curve.trace(handles)
  if not is_simple(outline) { return none }
  Boundary { handles, outline }
}

fn is_crowded(handles: [Point]) -> Bool {
  for index, handle in handles {
    if handle.meters_to(geometry.corner_after(handles, index)) < least_meters_apart { return true }
  }

  false
}

pub fn Boundary.circle(center: Point, meters: F64, handle_count: Size) -> Boundary? {
  Boundary.through(List.filled_by(handle_count, index => {
    center.moved(meters, tau * (F64(index) / F64(handle_count) - 0.25)).kept_on_map()
  }))
}

// An edit gives just these handles, and is refused just if they aren't allowed.
spec fn is_edit_to(edited: Boundary?, handles: [Point]) -> Bool {
  (edited is not none) == are_allowed(handles)
    and if edited is some(boundary) { boundary.handles == handles }
}

pub fn Boundary.with_handle_moved(self, index: Size, to: Point) -> Boundary? {
  require index < @handles.size
  claim is_edit_to(result, @handles[..index] + [to.kept_on_map()] + @handles[index + 1..])

  var handles = copy @handles
  handles[index] = to.kept_on_map()
  Boundary.through(handles)
}

// The new handle comes just after the one that starts this span.
pub fn Boundary.with_span_split(self, span: Size) -> Boundary? {
  require span < @handles.size
  claim is_edit_to(
    result,
    @handles[..span + 1] + [@middle_of(span).kept_on_map()] + @handles[span + 1..],
  )

  var handles = copy @handles
  handles.insert(span + 1, @middle_of(span).kept_on_map())
  Boundary.through(handles)
}

pub fn Boundary.without_handle(self, index: Size) -> Boundary? {
  require index < @handles.size
  claim is_edit_to(result, @handles[..index] + @handles[index + 1..])

  Boundary.through(@handles[..index] + @handles[index + 1..])
}

pub fn Boundary.middle_of(self, span: Size) -> Point {
  require span < @handles.size

  @outline[span * curve.points_per_span + curve.points_per_span / 2]
}
