// The handle that's chosen, and the clicks that lead up to a double click.
import ./pieces { Handle }

pub var chosen_handle: Handle? = none

// How many presses in a row were only clicks, which added nothing, moved nothing and weren't
// cancelled.
var click_count = 0
pub live was_clicked_twice = @click_count >= 2

pub fn choose(handle: Handle?) { @chosen_handle = handle }

pub fn count_press(was_click: Bool) {
  @click_count = if was_click { @click_count + 1 } else { 0 }
}

pub fn clear() { (@chosen_handle, @click_count) = (none, 0) }
