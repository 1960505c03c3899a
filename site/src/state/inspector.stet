// The home whose ride is being looked at. One that's pointed at comes before one that's pinned.
import ../rules/geometry { Point, map_width }
import ../town/trip { Trip }
import ./session

const reach_pixels = 14.0

data Pinned { address: Text, is_from_list: Bool }

var pointed_at: Text? = none
var pinned: Pinned? = none

pub live pinned_address = @pinned?.address
live address = @pointed_at else @pinned_address
pub live index = session.town.homes.find_where(home => home.address == @address)

pub live is_showing_pinned = @index is not none and @address == @pinned_address
pub live is_showing_listed = @is_showing_pinned and @pinned?.is_from_list == true

pub live ride = if @index is some(at) {
  Trip.to(session.town.homes[at], session.town, session.rides)
} else {
  none
}

// These take events of the map's sheet.
pub fn point(event: PointerEvent) {
  is_hovering = not event.touch and event.pressure == 0.0
  @pointed_at = if is_hovering { address_under(event) } else { none }
}

pub fn pin_under(event: PointerEvent) {
  @pinned = address_under(event).map(found => Pinned { address: found, is_from_list: false })
}

fn address_under(event: PointerEvent) -> Text? {
  units_a_pixel = F64(map_width) / event.width
  pointer = Point.near(event.x * units_a_pixel, event.y * units_a_pixel)
  home = session.town.homes[try geometry.nearest(session.homes.map(it => it.place), pointer)]
  pixels = home.place.meters_to(pointer) * geometry.units_per_meter / units_a_pixel
  if pixels <= reach_pixels { home.address } else { none }
}

pub fn point_away() { @pointed_at = none }

pub fn pin_from_list(wanted: Str) {
  (@pointed_at, @pinned) = (none, Pinned { address: wanted, is_from_list: true })
}

pub fn close() { (@pointed_at, @pinned) = (none, none) }
