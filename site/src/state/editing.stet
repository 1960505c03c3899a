// Changing the plan on the map or with a slider, by pointer or by key.
import page
import widgets/toasts
import ../rules/boundary { fewest_handles }
import ../rules/geometry { Point, map_height, map_width }
import ../rules/zone { Border, Refusal }
import ./session

pub data Handle { border: Border, index: Size }
pub type Piece = handle(Handle) | kitchen(Size)

// A press that wanders by less than this many pixels is only a click.
const slack_pixels = 3.0

// `press` is the event that began the drag. It says where on the piece the pointer took hold.
data Drag {
  piece: Piece,
  press: PointerEvent,
  has_added: Bool,
  has_moved: Bool = false,
  why_blocked: Text? = none,
}

var drag: Drag? = none
pub var chosen_handle: Handle? = none

// How many presses in a row were only clicks, which added nothing, moved nothing and weren't given
// up.
var click_count = 0

// The id of the slider that's being dragged.
var held_slider: HtmlName? = none
pub var cancelled_slide_count = 0

pub live held = @drag?.piece
pub live why_blocked = @drag?.why_blocked

live is_dragging = @drag is not none or @held_slider is not none
live is_idle = not @is_dragging and session.is_settled

pub fn Handle.element_id(self) -> HtmlName {
  if @border is :cut_out(number) { "cut-out-{number}-handle-{@index}" } else { "handle-{@index}" }
}

// `tangled` is what to say if the curve breaks its own rules.
fn explain(refusal: Refusal, tangled: Str) -> Text {
  match refusal {
    :not_inside => "A cut-out has to stay inside the boundary, without touching it."
    :not_apart => "Cut-outs can’t touch or overlap each other."
    else => tangled
  }
}

pub fn choose_handle(handle: Handle?) { @chosen_handle = handle }

fn can_grab(event: PointerEvent) -> Bool { event.button == 0 and @drag is none }

pub fn grab(piece: Piece, event: PointerEvent, has_added: Bool = false) {
  // Otherwise the map would pan too.
  event.stop_propagation()
  if not can_grab(event) { return }
  @drag = Drag { piece, press: event, has_added }
  @chosen_handle = if piece is :handle(handle) { handle } else { none }
}

// Handles can overlap, so a press on one is for whichever has its middle nearest.
fn handle_under(event: PointerEvent) -> Handle {
  sheet = page.rect(".sheet") else panic("a handle is on the sheet")
  pointer =
    on_map((event.client_x - sheet.x) / sheet.width, (event.client_y - sheet.y) / sheet.height)
  all = session.zone.borders()
    .flat_map(border => List.filled_by(session.zone.curve(border).handles.size, index => Handle {
      border,
      index,
    }))

  places = all.map(it => session.zone.curve(it.border).handles[it.index])
  all[geometry.nearest(places, pointer) else panic("a boundary has handles")]
}

// Takes shares of the map's width and height.
fn on_map(across: F64, down: F64) -> Point {
  Point.near(across * F64(map_width), down * F64(map_height))
}

pub fn grab_handle(event: PointerEvent) {
  handle = handle_under(event)
  box = page.rect("#{handle.element_id()}") else panic("every handle is drawn")
  grab(:handle(handle), PointerEvent {
    ..event,
    x: event.client_x - box.x,
    y: event.client_y - box.y,
  })
}

// Adding a handle and dragging it away are one step.
pub fn grab_span(border: Border, span: Size, event: PointerEvent) {
  event.stop_propagation()
  if not can_grab(event) or not split(border, span) { return }
  grab(:handle(Handle { border, index: span + 1 }), event, has_added: true)
}

// The browser reports one for any two quick presses, whatever they did.
pub fn double_click(event: PointerEvent) {
  if @click_count >= 2 { remove_handle(handle_under(event)) }
}

// Takes an event of the map's sheet.
pub fn follow(event: PointerEvent) {
  Drag { piece, press, has_added, has_moved, .. } = @drag else return
  if event.id != press.id { return }
  wandered = (event.client_x - press.client_x).abs() + (event.client_y - press.client_y).abs()
  if not has_moved and wandered < slack_pixels { return }
  x = event.x - (press.x - press.width / 2.0)
  y = event.y - (press.y - press.height / 2.0)
  to = on_map(x / event.width, y / event.height)
  @drag = Drag { piece, press, has_added, has_moved: true, why_blocked: move(piece, to) }
}

pub fn release(event: PointerEvent) {
  Drag { piece, press, has_added, has_moved, .. } = @drag else return
  if event.id != press.id { return }
  if piece is :handle(handle) { Window.focus(handle.element_id()) }
  @click_count = if has_added or has_moved { 0 } else { @click_count + 1 }
  @drag = none
  session.settle()
}

pub fn interrupt(event: PointerEvent) {
  if @drag?.press.id == event.id { let_go() }
}

pub fn grab_slider(id: HtmlName, event: PointerEvent) {
  if event.button == 0 { @held_slider = id }
}

// A key that's pressed during a drag is part of it.
pub fn settle_slider() {
  if @held_slider is none { session.settle() }
}

task release_slider {
  run while @held_slider is not none

  await Window.wait_for(["pointerup"])
  @held_slider = none
  session.settle()
}

// Gives up any drag, on the map or of a slider, and chooses no handle. This comes before whatever
// may renumber the handles.
pub fn let_go() {
  session.revert()
  @drag = none
  @click_count = 0
  @chosen_handle = none
  if @held_slider.take() is some(id) {
    @cancelled_slide_count += 1
    if page.exists("#{id}:focus") { Window.focus(id) }
  }
}

// A button that's let go in another window may never be reported.
task let_go_on_leaving {
  run while @is_dragging

  await Window.wait_for(["blur"])
  let_go()
}

// Returns why not, if the piece can't go there.
fn move(piece: Piece, to: Point) -> Text? {
  match piece {
    :handle(Handle { border, index }) => {
      name = if border == :boundary { "The boundary" } else { "A cut-out" }
      edited = session.zone.curve(border).with_handle_moved(index, to)
      session.reshape(session.zone.with_curve(border, edited) catch refusal {
        return explain(refusal, "{name} can’t cross itself, and handles need a little room.")
      })
    }
    :kitchen(index) => move_kitchen(index, to)
  }

  none
}

// A key that's held down makes one step to undo, however often it repeats.
pub fn nudge(piece: Piece, to: Point, event: KeyEvent) {
  if not event.repeat { session.end_run() }
  if @drag is not none { return }
  why_not = move(piece, to) else return session.settle(run: :held_key(piece))
  if not event.repeat { toasts.show(why_not) }
}

fn split(border: Border, span: Size) -> Bool {
  edited = session.zone.curve(border).with_span_split(span)
  reshaped = session.zone.with_curve(border, edited) catch refusal {
    toasts.show(explain(refusal, "There’s no room for another handle here."))
    return false
  }

  session.reshape(reshaped)
  true
}

pub fn add_handle(border: Border, span: Size) {
  if @drag is not none or not split(border, span) { return }
  session.settle()
  Window.focus(Handle { border, index: span + 1 }.element_id())
}

pub fn remove_handle(handle: Handle) {
  if @drag is not none { return }
  curve = session.zone.curve(handle.border)
  noun = if handle.border == :boundary { "boundary" } else { "cut-out" }
  if curve.handles.size == fewest_handles {
    return toasts.show("A {noun} needs at least {fewest_handles} handles.")
  }

  reshaped = session.zone.with_curve(
    handle.border,
    curve.without_handle(handle.index),
  ) catch refusal {
    return toasts.show(explain(refusal, "Without that handle, the {noun} would be tangled."))
  }

  session.reshape(reshaped)
  session.settle()

  // The focus may stay on a button that now stands for the next handle.
  @chosen_handle = none
}

// Two kitchens never share a junction, where one would hide the other.
fn move_kitchen(index: Size, to: Point) {
  junction = session.town.snap(to)
  if session.kitchens.has(junction) { return }
  var kitchens: List<Point> = copy session.kitchens
  kitchens[index] = junction
  session.set_kitchens(kitchens)
}

pub fn undo() {
  if @is_idle { session.undo() }
  let_go()
}

pub fn redo() {
  if @is_idle { session.redo() }
  let_go()
}
