// Whether the thing on the map that has the focus can be seen, by measuring what's drawn.
import page
import extra/zoomable { Zoom }

const focused = ".sheet :focus"

// A pan leaves this much between the thing and the frame's edge.
const room_pixels = 24.0

// The zoom, panned if it has to be so that all of the thing is in the frame.
pub fn panned_to_show(zoom: Zoom) -> Zoom {
  // The whole map is in view.
  if zoom.scale == 1.0 { return zoom }
  box = page.rect(focused) else return zoom
  frame = page.rect(".frame") else panic("the map is drawn")
  picture = page.rect(".margin") else panic("the map is drawn")
  right = overshoot(box.x - frame.x, box.width, frame.width)
  down = overshoot(box.y - frame.y, box.height, frame.height)
  if right == 0.0 and down == 0.0 { return zoom }
  Zoom(
    zoom.scale,
    (frame.x + frame.width / 2.0 + right - picture.x) / picture.width,
    (frame.y + frame.height / 2.0 + down - picture.y) / picture.height,
  )
}

// How far the frame has to go one way, for a thing that starts this far into it.
fn overshoot(start: F64, size: F64, frame_size: F64) -> F64 {
  if start < 0.0 { return start - room_pixels }
  if start + size > frame_size { return start + size - frame_size + room_pixels }
  0.0
}
