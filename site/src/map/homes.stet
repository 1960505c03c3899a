// The homes. Each verdict has a shape as well as a color, for people who can't tell those apart.
import ../rules/geometry { Point }
import ../rules/survey { Verdict }
import ../state/session
import ./paths

table shape_of(verdict: Verdict) -> Str {
  :served or :left_out => "h0"
  :late                => "m0 -150l150 150l-150 150l-150 -150z"
  :missed              => "m-95 0a95 95 0 1 0 190 0a95 95 0 1 0 -190 0"
}

pub view Homes() {
  <g class="homes">
    for verdict in Verdict.all {
      <path class="home {verdict.name}" d={paths.marks(places_of(verdict), shape_of(verdict))}/>
    }
  </g>
}

fn places_of(wanted: Verdict) -> List<Point> {
  var places = List<Point>()
  for index, verdict in session.verdicts {
    if verdict == wanted { places.push(session.homes[index].place) }
  }

  places
}

// One home's mark, to stand beside its verdict's name.
pub view Swatch(verdict: Verdict) {
  <svg class="swatch" viewBox="-170 -170 340 340" aria-hidden="true">
    <path class="home {verdict.name}" d="M0 0{shape_of(verdict)}"/>
  </svg>
}
