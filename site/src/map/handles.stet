// The handles on the boundary, and the buttons between them that add more.
import ../rules/boundary { most_handles }
import ../rules/geometry { Point }
import ../state/editing
import ../state/session
import ./pin { Pin }

// On a shorter span, the button would cover the handles.
const least_span_meters = 190.0

pub view Handles() {
  live handles = session.boundary.handles

  for span, handle in @handles key span {
    has_room = @handles.size < most_handles
      and handle.meters_to(geometry.corner_after(@handles, span)) >= least_span_meters
    <Pin at={session.boundary.middle_of(span).kept_on_map()}>
      <Adder span={span} has_room={has_room}/>
    </Pin>
  }
  for index, handle in @handles key index {
    <Pin at={handle}><Handle index={index} place={handle}/></Pin>
  }
}

view Handle(index: Size, place: Point) {
  fn press_key(event: KeyEvent) {
    if event.key == "Delete" or event.key == "Backspace" {
      if not event.repeat { editing.remove_handle(index) }
    } else if pin.take_arrow(event) is some(angle) {
      editing.nudge(
        :handle(index),
        place.moved(if event.shift { 100.0 } else { 20.0 }, angle),
        event,
      )
    }
  }

  <button
    id="handle-{index}"
    class="plain handle"
    class.chosen={editing.chosen_handle == index}
    class.refused={editing.is_blocked and editing.held == :handle(index)}
    aria-label="Handle {index + 1}"
    on.focus={if editing.held is none { editing.choose_handle(index) }}
    on.pointerdown={editing.grab_handle(event)}
    on.pointermove={}
    on.dblclick={editing.double_click(event)}
    on.keydown={press_key(event)}
  >
    "{index + 1}"
  </button>
}

// It stays on the page even with no room, since it may be holding the pointer for a drag.
view Adder(span: Size, has_room: Bool) {
  <button
    class="plain adder"
    class.unused={not has_room}
    tabindex={if has_room { 0 } else { -1 }}
    aria-hidden={not has_room}
    aria-label="Add a handle after handle {span + 1}"
    on.pointerdown={editing.grab_span(span, event)}
    on.pointermove={}
    on.click={if event.click_count == 0 { editing.add_handle(span) }}
  >
    "+"
  </button>
}
