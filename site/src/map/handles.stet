// The handles on the boundary and the cut-outs, and the buttons between them that add more.
import ../rules/geometry { Point }
import ../rules/zone { CurveId }
import ../state/drags
import ../state/editing
import ../state/inspector
import ../state/pieces { Handle }
import ../state/selection
import ../state/session
import ./pin { Pin }
import ./pointer

// On a shorter span of the boundary, the button would cover the handles. A cut-out's are smaller,
// so it has a button wherever there's room for a handle.
fn least_span_meters(curve_id: CurveId) -> F64 {
  if curve_id == :boundary { 190.0 } else { 100.0 }
}

// A home that's chosen from a list could be under a handle, as could its route or its kitchen.
live are_see_through = inspector.is_showing_listed and selection.chosen_handle is none

// What follows the word "handle", as in "3 of cut-out 2".
pub fn name_of(handle: Handle) -> Text {
  :cut_out(index) = handle.curve_id else return "{handle.index + 1}"
  "{handle.index + 1} of cut-out {index + 1}"
}

// Every + comes before every handle, so that none covers one.
//
// An element holds on to the pointer only if it has an `on.pointermove` beside its
// `on.pointerdown`. So each has an empty one, and its moves bubble up to the sheet even from off
// the map.
pub view Handles() {
  for curve_id in session.zone.curve_ids() key curve_id {
    curve = session.zone.curve(curve_id)
    for span, handle in curve.handles key span {
      has_room = curve.handles.size < curve_id.most_handles()
        and handle.meters_to(geometry.corner_after(curve.handles, span))
          >= least_span_meters(curve_id)
      <Pin at={curve.middle_of(span).kept_on_map()}>
        <Adder curve_id={curve_id} span={span} has_room={has_room}/>
      </Pin>
    }
  }
  for curve_id in session.zone.curve_ids() key curve_id {
    for index, place in session.zone.curve(curve_id).handles key index {
      <Pin at={place}><Grip handle={Handle { curve_id, index }} place={place}/></Pin>
    }
  }
}

view Grip(handle: Handle, place: Point) {
  fn press_key(event: KeyEvent) {
    if event.key == "Delete" or event.key == "Backspace" {
      if not event.repeat { editing.remove_handle(handle) }
    } else if pin.take_arrow(event) is some(angle) {
      editing.nudge(
        :handle(handle),
        place.moved(if event.shift { 100.0 } else { 20.0 }, angle),
        event,
      )
    }
  }

  <button
    id={handle.element_id()}
    class="plain handle"
    class.slight={handle.curve_id != :boundary}
    class.see-through={@are_see_through}
    class.chosen={selection.chosen_handle == handle}
    class.refused={drags.why_blocked is not none and drags.held_piece == :handle(handle)}
    aria-label="Handle {name_of(handle)}"
    on.focus={if drags.held_piece is none { selection.choose(handle) }}
    on.pointerdown={pointer.grab_handle(event)}
    on.pointermove={}
    on.dblclick={pointer.double_click(event)}
    on.keydown={press_key(event)}
  >
    if handle.curve_id == :boundary { "{handle.index + 1}" }
  </button>
}

// It stays on the page even with no room, since it may be holding the pointer for a drag.
view Adder(curve_id: CurveId, span: Size, has_room: Bool) {
  <button
    class="plain adder"
    class.slight={curve_id != :boundary}
    class.see-through={@are_see_through}
    class.unused={not has_room}
    tabindex={if has_room { 0 } else { -1 }}
    aria-hidden={not has_room}
    aria-label="Add a handle after handle {name_of(Handle { curve_id, index: span })}"
    on.pointerdown={pointer.grab_span(curve_id, span, event)}
    on.pointermove={}
    on.click={if event.click_count == 0 { editing.add_handle(curve_id, span) }}
  >
    "+"
  </button>
}
