// The map, which can be zoomed and panned, with everything that's drawn on it.
import extra/zoomable { Zoom, Zoomable }
import ../rules/geometry { map_height, map_width }
import ../state/session
import ./homes { Homes }
import ./land { Land, Streets }
import ./paths

pub view TownMap() {
  var zoom = Zoom()
  live outline = paths.ring(session.boundary.outline)

  <section class="map" aria-label="Map">
    <Zoomable label="Map of {session.town.name}" zoom={edit @zoom} most={6.0} fills wheel_zooms>
      <div class="sheet" style.--zoom="{@zoom.scale}">
        <svg viewBox="0 0 {map_width} {map_height}" aria-hidden="true">
          <Land/>
          <path class="zone" d={@outline}/>
          <Streets/>
          <Homes/>
          <path class="outline" d={@outline}/>
        </svg>
      </div>
    </Zoomable>
  </section>
}
