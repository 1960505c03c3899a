// The map, which can be zoomed and panned, with everything that's drawn on it.
import extra/zoomable { Zoom, Zoomable }
import ../rules/geometry { map_height, map_width }
import ../state/commands
import ../state/drags
import ../state/editing
import ../state/inspector
import ../state/panel_tab
import ../state/selection
import ../state/session
import ./arrows { Arrows }
import ./export_layer { ExportLayer }
import ./focus
import ./handles { Handles }
import ./homes { Homes }
import ./land { Land, ScaleBar, ScaleLabel, Streets }
import ./landmarks { Landmarks }
import ./paths
import ./pin { Pin }
import ./pointer
import ./ride { Route }

var zoom = Zoom()

// A home that's chosen from a list could be anywhere, so the whole map comes into view.
pub fn show_listed_home(address: Str) {
  inspector.pin_from_list(address)
  @zoom = Zoom()
}

pub view TownMap() {
  var is_using_keys = false

  // The map follows only the keys, since it mustn't shift under the pointer.
  task notice_keys {
    loop { @is_using_keys = await Window.wait_for_input(false) }
  }

  action show_focus() {
    restart if running

    if not @is_using_keys or drags.held_piece is not none { return }
    await next_draw()
    @zoom = focus.panned_to_show(@zoom)
  }

  // Undo and Delete move what has the focus too, as the arrows do.
  task follow_moves {
    restart on session.zone, session.kitchens

    show_focus()
  }

  <section class="map" aria-label="Map">
    <Hint/>
    <div class="frame">
      <Zoomable label="Map of {session.town.name}" zoom={edit @zoom} most={6.0} fills wheel_zooms>
        <div class="margin" on.focusin={show_focus()}><Sheet scale={@zoom.scale}/></div>
      </Zoomable>
    </div>
    <div class="foot">
      if inspector.is_showing_pinned and inspector.index is some(index) {
        <RideButtons index={index}/>
      }
    </div>
  </section>
}

view RideButtons(index: Size) {
  <button id="close-ride" class="small" on.click={inspector.close()}>"Close this ride"</button>
  if session.verdicts[index] is :served | :late {
    <button
      class="small"
      on.click={
        commands.cut_out_round(session.homes[index].place)

        // This button goes once its home is cut out.
        if session.verdicts[index] is :missed | :left_out { Window.focus("close-ride") }
      }
    >
      "Cut out here"
    </button>
  }
}

view Sheet(scale: F64) {
  live outline = paths.ring(session.zone.boundary.outline)

  <div
    class="sheet"
    style.--zoom="{scale}"
    on.pointermove={pointer.follow(event)}
    on.pointerup={pointer.release(event)}
    on.pointercancel={pointer.cancel(event)}
  >
    <svg
      viewBox="0 0 {map_width} {map_height}"
      role="presentation"
      on.pointermove={inspector.point(event)}
      on.pointerleave={inspector.point_away()}
      on.click={
        selection.choose(none)
        inspector.pin_under(event)
      }
    >
      <Land/>
      <ScaleBar/>
      <path class="zone" d={paths.rings(session.zone.region().rings())}/>
      <Streets/>
      <Route/>
      <Homes/>
      if panel_tab.open == :zone { <g><Arrows/></g> }
      <path class="outline" class.faint={panel_tab.open == :export} d={@outline}/>
      for index, cut_out in session.zone.cut_outs key index {
        <path
          class="cut-out"
          class.faint={panel_tab.open == :export}
          d={paths.ring(cut_out.outline)}
        />
      }
      if panel_tab.open == :export { <ExportLayer/> }
    </svg>
    <ScaleLabel/>
    if panel_tab.open == :zone { <CutOutNumbers/> }
    <Landmarks/>
    if panel_tab.open != :export { <Handles/> }
  </div>
}

// Each is just north of its curve, and matches a row of the Zone tab.
view CutOutNumbers() {
  <div class="cut-out-numbers" aria-hidden="true">
    for index, cut_out in session.zone.cut_outs key index {
      top = cut_out.outline.min_by(point => point.y) else panic("a curve has points")
      <Pin at={top}><span>"{index + 1}"</span></Pin>
    }
  </div>
}

view Hint() {
  <div class="hint" class.refused={drags.why_blocked is not none}>
    if panel_tab.open == :export {
      <span>"The orange polygon adds the ringed homes, and drops the crossed ones."</span>
    } else if drags.why_blocked is some(reason) {
      <span role="alert">{reason}</span>
    } else if selection.chosen_handle is some(handle) {
      <span>
        "Handle {handles.name_of(handle)}"
        <span class="wide-only">": drag it, or use the arrow keys."</span>
      </span>
      <button class="small" on.click={editing.remove_handle(handle)}>"Remove handle"</button>
    } else {
      <span>
        "Drag the numbered handles to reshape the zone. Pull a + to add one."
        <span class="wide-only">" Point at a home to see its ride."</span>
      </span>
    }
  </div>
}
