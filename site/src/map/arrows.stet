// An arrow for each suggested move, and the curve that the one being pointed at would give.
import ../state/advisor
import ./paths

pub view Arrows() {
  if advisor.previewed is some(suggestion) {
    <path class="preview" d={paths.ring(suggestion.zone.curve(suggestion.move.border).outline)}/>
  }
  if advisor.is_fresh {
    for index, suggestion in advisor.suggestions key index {
      arrow = paths.arrow(suggestion.move.from, suggestion.move.to)
      <g class="advice"><path class="halo" d={arrow}/><path class="arrow" d={arrow}/></g>
    }
  }
}
