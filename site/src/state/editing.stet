// Moving, adding and removing the pieces on the map, and why an edit is refused.
import widgets/toasts
import ../rules/curve { fewest_handles }
import ../rules/geometry { Point }
import ../rules/zone { CurveId, Refusal }
import ./drags
import ./pieces { Handle, Piece }
import ./selection
import ./session

// `otherwise` is what to say if it's the edited curve itself that's at fault, and not where it
// lies.
fn explain(refusal: Refusal, otherwise: Str) -> Text {
  match refusal {
    :not_inside => "A cut-out has to stay inside the boundary, without touching it."
    :not_apart => "Cut-outs can’t touch or overlap each other."
    else => otherwise
  }
}

// Returns why not, if the piece can't go there.
pub fn move(piece: Piece, to: Point) -> Text? {
  match piece {
    :handle(Handle { curve_id, index }) => {
      name = if curve_id == :boundary { "The boundary" } else { "A cut-out" }
      edited = session.zone.curve(curve_id).with_handle_moved(index, to)
      reshaped = session.zone.with_curve(curve_id, edited) catch refusal {
        return explain(refusal, "{name} can’t cross itself, and handles need a little room.")
      }

      session.adjust(plan => plan.set_zone(reshaped))
    }
    :kitchen(index) => move_kitchen(index, to)
  }

  none
}

// Two kitchens never share a junction, where one would hide the other.
fn move_kitchen(index: Size, to: Point) {
  junction = session.town.snap(to)
  if session.kitchens.has(junction) { return }
  var kitchens: List<Point> = copy session.kitchens
  kitchens[index] = junction
  session.adjust(plan => plan.kitchens = kitchens)
}

// A key that's held down makes one step to undo, however often it repeats.
pub fn nudge(piece: Piece, to: Point, event: KeyEvent) {
  if not event.repeat { session.end_run() }
  if drags.on_map is not none { return }
  why_not = move(piece, to) else return session.settle(run: :held_key(piece))
  if not event.repeat { toasts.show(why_not) }
}

// Returns false, and says why, if the span has no room for a new handle.
pub fn split(curve_id: CurveId, span: Size) -> Bool {
  edited = session.zone.curve(curve_id).with_span_split(span)
  reshaped = session.zone.with_curve(curve_id, edited) catch refusal {
    toasts.show(explain(refusal, "There’s no room for another handle here."))
    return false
  }

  session.adjust(plan => plan.set_zone(reshaped))
  true
}

pub fn add_handle(curve_id: CurveId, span: Size) {
  if drags.on_map is not none or not split(curve_id, span) { return }
  session.settle()
  Window.focus(Handle { curve_id, index: span + 1 }.element_id())
}

pub fn remove_handle(handle: Handle) {
  if drags.on_map is not none { return }
  curve = session.zone.curve(handle.curve_id)
  noun = if handle.curve_id == :boundary { "boundary" } else { "cut-out" }
  if curve.handles.size == fewest_handles {
    return toasts.show("A {noun} needs at least {fewest_handles} handles.")
  }

  reshaped = session.zone.with_curve(
    handle.curve_id,
    curve.without_handle(handle.index),
  ) catch refusal {
    return toasts.show(explain(refusal, "Without that handle, the {noun} would be tangled."))
  }

  session.adjust(plan => plan.set_zone(reshaped))
  session.settle()

  // The focus may stay on a button that now stands for the next handle.
  selection.choose(none)
}
