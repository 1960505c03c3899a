// The town itself: its ground, its water and its streets.
import ../rules/geometry { Point, map_width, units_per_meter }
import ../state/session
import ../town/layout { StreetKind }
import ../town/scenery { Scenery }
import ../town/town { Street, Town }
import ./paths
import ./pin { Pin }

pub view Land() {
  live scenery = Scenery(session.seed)
  live every_street = paths.lines(session.town.streets.map(it => session.town.course_of(it)))

  <g class="land">
    <path class="ground" d={@every_street}/>
    <path class="green" d={@scenery.greens.map(green => paths.ring(green)).join("")}/>
    <path class="trees" d={paths.marks(@scenery.trees, paths.dot)}/>
    <path class="river" d={paths.line(@scenery.river)}/>
    <path class="creek" d={paths.line(@scenery.creek)}/>
    <path class="lake" d={paths.ring(@scenery.lake)}/>
    <path class="island" d={paths.ring(@scenery.island)}/>
  </g>
}

const scale_meters = 500.0
const scale_start = Point { x: map_width - 5500, y: 1300 }

pub view ScaleBar() {
  <g class="scale" transform="translate({scale_start.x} {scale_start.y})">
    <path d="M0 -150V0H{scale_meters * units_per_meter}V-150"/>
  </g>
}

// It's apart from the bar, so that it doesn't shrink with the map.
pub view ScaleLabel() {
  <div class="scale-label">
    <Pin at={scale_start.moved(scale_meters / 2.0, 0.0)}>
      <span>"{scale_meters.to_fixed(0)} m"</span>
    </Pin>
  </div>
}

pub view Streets() {
  live courses = StreetKind.all.map(kind => paths.lines(courses_of(session.town, kind)))
  live one_ways = session.town.streets.filter(street => street.is_one_way)

  <g class="streets">
    for i, kind in StreetKind.all key i { <path class="curb {kind.name}" d={@courses[i]}/> }
    for i, kind in StreetKind.all key i { <path class="road {kind.name}" d={@courses[i]}/> }
    <path class="arrows" d={@one_ways.map(street => arrow(session.town, street)).join("")}/>
  </g>
}

fn courses_of(town: Town, kind: StreetKind) -> List<List<Point>> {
  town.streets.filter(street => street.kind == kind).map(street => town.course_of(street))
}

fn arrow(town: Town, street: Street) -> Text {
  paths.chevron(town.spots[street.spots[1]], town.spots[street.spots[2]])
}
