// What stands on the map in ordinary markup, and keeps its size as the map is zoomed.
import math { pi }
import ../rules/geometry { Point, map_height, map_width }

pub view Pin(at: Point, children: view()) {
  <div
    class="pin"
    style.left="{100.0 * F64(at.x) / F64(map_width)}%"
    style.top="{100.0 * F64(at.y) / F64(map_height)}%"
  >
    children()
  </div>
}

// The direction of an arrow key. The key is then kept from the map, which would pan.
pub fn take_arrow(event: KeyEvent) -> F64? {
  quarters = try ["ArrowRight", "ArrowDown", "ArrowLeft", "ArrowUp"].find(event.key)
  event.prevent_default()
  event.stop_propagation()
  F64(quarters) * pi / 2.0
}
