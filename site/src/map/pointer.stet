// What a mouse or a finger does to the handles and the kitchens.
import page
import ../rules/geometry { Point, map_height, map_width }
import ../rules/zone { CurveId }
import ../state/drags { Drag }
import ../state/editing
import ../state/pieces { Handle, Piece }
import ../state/selection
import ../state/session

// A press that wanders by less than this many pixels is only a click.
const slack_pixels = 3.0

fn can_grab(event: PointerEvent) -> Bool { event.button == 0 and drags.on_map is none }

pub fn grab(piece: Piece, event: PointerEvent, has_added: Bool = false) {
  // Otherwise the map would pan too.
  event.stop_propagation()
  if not can_grab(event) { return }
  drags.keep(Drag { target: :piece(piece), press: event, has_added })
  selection.choose(if piece is :handle(handle) { handle } else { none })
}

// Handles can overlap, so a press on one is for whichever has its middle nearest.
fn handle_under(event: PointerEvent) -> Handle {
  sheet = page.rect(".sheet") else panic("a handle is on the sheet")
  pointer =
    point_at((event.client_x - sheet.x) / sheet.width, (event.client_y - sheet.y) / sheet.height)
  all = session.zone.curve_ids().flat_map(curve_id => {
    List.filled_by(session.zone.curve(curve_id).handles.size, index => Handle { curve_id, index })
  })

  places = all.map(it => session.zone.curve(it.curve_id).handles[it.index])
  all[geometry.nearest(places, pointer) else panic("a boundary has handles")]
}

// Takes shares of the map's width and height.
fn point_at(across: F64, down: F64) -> Point {
  Point.near(across * F64(map_width), down * F64(map_height))
}

pub fn grab_handle(event: PointerEvent) {
  handle = handle_under(event)
  box = page.rect("#{handle.element_id()}") else panic("every handle is drawn")
  grab(:handle(handle), PointerEvent {
    ..event,
    x: event.client_x - box.x,
    y: event.client_y - box.y,
  })
}

// Adding a handle and dragging it away are one step.
pub fn grab_span(curve_id: CurveId, span: Size, event: PointerEvent) {
  event.stop_propagation()
  if not can_grab(event) or not editing.split(curve_id, span) { return }
  grab(:handle(Handle { curve_id, index: span + 1 }), event, has_added: true)
}

// The browser reports one for any two quick presses, whatever they did.
pub fn double_click(event: PointerEvent) {
  if selection.was_clicked_twice { editing.remove_handle(handle_under(event)) }
}

// The drag on the map, if it's this event's pointer that began it.
fn drag_by(event: PointerEvent) -> Drag? {
  if drags.on_map?.press.id == event.id { drags.on_map } else { none }
}

// These take events of the map's sheet.
pub fn follow(event: PointerEvent) {
  drag = drag_by(event) else return
  (piece, press) = (drags.held_piece else panic("a drag on the map holds a piece"), drag.press)
  wandered = (event.client_x - press.client_x).abs() + (event.client_y - press.client_y).abs()
  if not drag.has_moved and wandered < slack_pixels { return }
  x = event.x - (press.x - press.width / 2.0)
  y = event.y - (press.y - press.height / 2.0)
  why_blocked = editing.move(piece, point_at(x / event.width, y / event.height))
  drags.keep(Drag { ..drag, has_moved: true, why_blocked })
}

pub fn release(event: PointerEvent) {
  drag = drag_by(event) else return
  if drag.target is :piece(:handle(handle)) { Window.focus(handle.element_id()) }
  selection.count_press(not drag.has_added and not drag.has_moved)
  session.finish(drag)
}

pub fn cancel(event: PointerEvent) {
  if drag_by(event) is not none { session.interrupt() }
}
