// How many corners the exported polygon may have, in all of its rings together.

pub const fewest_corners = 3
pub const most_corners = 80
pub type CornerLimit = Int where fewest_corners <= it <= most_corners

pub const all_limits: List<CornerLimit> =
  List.filled_by(most_corners - fewest_corners + 1, index => fewest_corners + index)
