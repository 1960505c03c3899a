// The drags that are under way. What they've done to the plan is the session's to keep or take
// back.
import page
import ./pieces { Piece }

// A slider goes by its element's id.
pub type Target = piece(Piece) | slider(HtmlName)

// `press` is the event that began the drag. It says where on the target the pointer took hold.
pub data Drag {
  target: Target,
  press: PointerEvent,
  has_added: Bool = false,
  has_moved: Bool = false,
  why_blocked: Text? = none,
}

fn Drag.is_on_map(self) -> Bool { @target is :piece(_) }

// Two fingers can hold a piece and a slider at once, but there are never two drags of one kind.
var under_way: List<Drag> = []

pub live are_under_way = not @under_way.is_empty()
pub live on_map: Drag? = @under_way.first_where(drag => drag.is_on_map())
pub live of_slider: Drag? = @under_way.first_where(drag => not drag.is_on_map())

pub live held_piece: Piece? = if @on_map?.target is some(:piece(piece)) { piece } else { none }
pub live why_blocked = @on_map?.why_blocked

// The browser drags a thumb until the button is up, unless a new slider takes its place. So each
// slider has this as its key.
pub var cancelled_slide_count = 0

// Begins a drag, or brings the one of its kind up to date.
pub fn keep(drag: Drag) {
  end(drag)
  @under_way.push(drag)
}

pub fn end(drag: Drag) {
  @under_way.retain(other => other.is_on_map() != drag.is_on_map())
}

pub fn cancel_all() {
  if @of_slider?.target is some(:slider(id)) {
    @cancelled_slide_count += 1
    if page.exists("#{id}:focus") { Window.focus(id) }
  }

  @under_way.clear()
}
