// A slider for one of the plan's settings. A drag is one step to undo, and can be cancelled.
import ../state/drags { Drag }
import ../state/session

pub view Slider(id: HtmlName, at: Int, on.slide: Int, ...input) {
  <input
    key={drags.cancelled_slide_count}
    id={id}
    type="range"
    value={at}
    on.pointerdown={if event.button == 0 { drags.keep(Drag { target: :slider(id), press: event }) }}
    on.input={on.slide(value)}
    on.change={settle_key()}
    on.pointercancel={session.interrupt()}
    ...
  />
}

// A key is a step of its own, unless it's pressed during a drag, which it's then part of.
fn settle_key() {
  if drags.of_slider is none { session.settle() }
}

task finish_on_release {
  run while drags.of_slider is not none

  await Window.wait_for(["pointerup"])
  if drags.of_slider is some(drag) { session.finish(drag) }
}
