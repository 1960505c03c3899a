// The ride to the home that's being looked at: its route, and a card that describes it.
import ../rules/geometry
import ../rules/plan { kitchen_letter }
import ../state/inspector
import ../state/session
import ../town/town { Home }
import ../town/trip { Trip, clock_time }
import ./homes { Swatch }
import ./paths

pub view Route() {
  if inspector.index is some(index) {
    place = session.homes[index].place
    if inspector.ride is some(ride) {
      course = paths.line(ride.path)
      <path class="route-edge" d={course}/>
      <path class="route" d={course}/>
      <path class="riders" d={course}/>
    }
    <circle class="target" cx={place.x} cy={place.y} r="330"/>
  }
}

// It's under the panel, since a small map has no place that's clear of every ride.
pub view RideCard() {
  if inspector.index is some(index) {
    (home, verdict) = (session.town.homes[index], session.verdicts[index])
    <section class="ride-card" aria-label="The ride to {home.address}">
      <h2>{home.address}</h2>
      <p class="verdict"><Swatch verdict={verdict}/>{verdict.label}</p>
      if inspector.ride is some(ride) {
        <p>
          <strong>{clock_time(ride.seconds)}</strong>" from kitchen {kitchen_letter(ride.kitchen)}"
        </p>
        <p class="muted">{distances(ride, home)}</p>
      } else {
        <p>"No route leads here, so an order would always be late."</p>
      }
    </section>
  }
}

fn distances(ride: Trip, home: Home) -> Text {
  by_road = geometry.meters_along(ride.path) / 1000.0
  straight = ride.path[0].meters_to(home.place) / 1000.0
  "{by_road.to_fixed(2)} km by road, {straight.to_fixed(2)} km in a straight line"
}
