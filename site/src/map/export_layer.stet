// The exported polygon, with a ring around each home that it adds, and a cross on each that it
// drops.
import ../state/exporter
import ./paths

const corner_shape = "m-110 -110h220v220h-220z"
const ring_shape = "m-330 0a330 330 0 1 0 660 0a330 330 0 1 0 -660 0"

// Its middle is left open, for the home's own mark.
const cross_shape = "m-330 -330l190 190m280 280l190 190m0 -660l-190 190m-280 280l-190 190"

pub view ExportLayer() {
  if exporter.chosen is some(chosen) {
    <path class="polygon" d={paths.rings(chosen.region.rings())}/>
    <path
      class="corners"
      d={paths.marks(chosen.region.rings().flat_map(ring => ring), corner_shape)}
    />
    <path class="changed added" d={paths.marks(chosen.added.map(home => home.place), ring_shape)}/>
    <path
      class="changed dropped"
      d={paths.marks(chosen.dropped.map(home => home.place), cross_shape)}
    />
  }
}
