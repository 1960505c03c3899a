// The kitchens, which can be dragged, and the bridges, which can be closed.
import icons { Icon }
import ../rules/geometry { Point }
import ../rules/plan { kitchen_letter }
import ../state/commands
import ../state/editing
import ../state/session
import ../town/town { Street }
import ./pin { Pin }
import ./pointer

// An arrow key moves a kitchen about this far, and it then goes to the nearest junction.
const block_meters = 170.0

pub view Landmarks() {
  for bridge in session.town.bridges() key bridge.name { <Bridge bridge={bridge}/> }
  for index, place in session.kitchens key index {
    <Pin at={place}><Kitchen index={index} place={place}/></Pin>
  }
}

// The empty `on.pointermove` makes it hold on to the pointer, whose moves then bubble up to the
// sheet even from off the map.
view Kitchen(index: Size, place: Point) {
  <button
    class="plain kitchen"
    aria-label="Kitchen {kitchen_letter(index)}"
    on.pointerdown={pointer.grab(:kitchen(index), event)}
    on.pointermove={}
    on.keydown={
      if pin.take_arrow(event) is some(angle) {
        editing.nudge(:kitchen(index), place.moved(block_meters, angle), event)
      }
    }
  >
    <Icon name={icons.chef_hat}/>
    {kitchen_letter(index)}
  </button>
}

view Bridge(bridge: Street) {
  live is_open = bridge.is_open(session.closed_bridges)
  live label = "{if @is_open { "Close" } else { "Open" }} {bridge.name}"

  <Pin at={session.town.middle_of(bridge)}>
    <button
      class="plain bridge"
      class.closed={not @is_open}
      aria-label={@label}
      data-tip={@label}
      on.pointerdown={event.stop_propagation()}
      on.click={commands.toggle_bridge(bridge.name)}
    >
      <Icon name={icons.x}/>
    </button>
  </Pin>
}
