// A mark for each suggestion, and the curve that the one being pointed at would give.
import ../rules/advice { Remedy, Suggestion }
import ../rules/geometry { Point }
import ../state/advisor
import ../state/session
import ./paths

const plus_shape = "m-250 0h500m-250 -250v500"
const cross_shape = "m-200 -200l400 400m0 -400l-400 400"

pub view Arrows() {
  if advisor.previewed is some(suggestion) {
    <path
      class="preview"
      class.given-back={suggestion.remedy is :remove(_)}
      d={paths.ring(changed_curve(suggestion))}
    />
  }
  if advisor.is_fresh {
    for index, suggestion in advisor.suggestions key index {
      arrow = mark_for(suggestion.remedy)
      <g class="advice"><path class="halo" d={arrow}/><path class="arrow" d={arrow}/></g>
    }
  }
}

// For a removal, it's the curve that goes, which is drawn filled in.
fn changed_curve(suggestion: Suggestion) -> List<Point> {
  match suggestion.remedy {
    :move(move) => suggestion.zone.curve(move.border).outline
    :cut_out(_) => suggestion.zone.cut_outs[session.zone.cut_outs.size].outline
    :remove(index) => session.zone.cut_outs[index].outline
  }
}

fn mark_for(remedy: Remedy) -> Text {
  match remedy {
    :move(move) => paths.arrow(move.from, move.to)
    :cut_out(pocket) => paths.marks([pocket.center], plus_shape)
    :remove(index) => paths.marks([session.zone.cut_outs[index].middle_of(0)], cross_shape)
  }
}
