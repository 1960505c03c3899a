// The exported polygon, with a ring around each home that it moves to the other side.
import ../state/exporter
import ./paths

const corner_shape = "m-110 -110h220v220h-220z"
const ring_shape = "m-330 0a330 330 0 1 0 660 0a330 330 0 1 0 -660 0"

pub view ExportLayer() {
  if exporter.chosen is some(chosen) {
    changed = (chosen.added + chosen.dropped).map(home => home.place)
    <path class="polygon" d={paths.rings(chosen.region.rings())}/>
    <path
      class="corners"
      d={paths.marks(chosen.region.rings().flat_map(ring => ring), corner_shape)}
    />
    <path class="changed" d={paths.marks(changed, ring_shape)}/>
  }
}
