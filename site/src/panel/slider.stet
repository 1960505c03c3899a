// A slider for one of the plan's settings. A drag is one step to undo, and can be cancelled.
import ../state/editing

pub view Slider(id: HtmlName, at: Int, on.slide: Int, ...input) {
  // The browser drags a thumb until the button is up, unless a new slider takes its place.
  <input
    key={editing.cancelled_slide_count}
    id={id}
    type="range"
    value={at}
    on.pointerdown={editing.grab_slider(id, event)}
    on.input={on.slide(value)}
    on.change={editing.settle_slider()}
    on.pointercancel={editing.let_go()}
    ...
  />
}
