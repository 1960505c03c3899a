// An arrow for each suggestion, and the curve that the one being pointed at would give.
import ../rules/advice { Suggestion }
import ../rules/geometry { Point }
import ../state/advisor
import ../state/session
import ./paths

pub view Arrows() {
  if advisor.previewed is some(suggestion) {
    <path
      class="preview"
      class.given-back={suggestion.remedy is :remove(_)}
      d={paths.ring(changed_curve(suggestion))}
    />
  }
  if advisor.is_fresh {
    for index, suggestion in advisor.suggestions key index {
      arrow = arrow_for(suggestion)
      <g class="advice"><path class="halo" d={arrow}/><path class="arrow" d={arrow}/></g>
    }
  }
}

// For a removal, it's the curve that goes, which is drawn filled in.
fn changed_curve(suggestion: Suggestion) -> List<Point> {
  match suggestion.remedy {
    :move(move) => suggestion.zone.curve(move.curve_id).outline
    :cut_out(_) => suggestion.zone.cut_outs[session.zone.cut_outs.size].outline
    :remove(index) => session.zone.cut_outs[index].outline
  }
}

// One for a cut-out that's added or removed points at its top, and leaves its homes in view.
fn arrow_for(suggestion: Suggestion) -> Text {
  if suggestion.remedy is :move(move) { return paths.arrow(move.from, move.to) }
  top = changed_curve(suggestion).min_by(point => point.y) else panic("a curve has points")
  paths.arrow(top.moved(130.0, -1.0), top)
}
