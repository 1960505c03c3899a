// Keeps the polygon up to date while the Export tab is open.
import ../rules/drafting { Draft }
import ../rules/geojson
import ../rules/polygon
import ../rules/tradeoff
import ../rules/zone { Zone }
import ./background
import ./drags
import ./panel_tab
import ./session

// The drafts are kept with the town and the zone that they're for.
data Drafted { seed: Int, zone: Zone, drafts: List<Draft> }

var drafted: Drafted? = none

live is_fresh =
  @drafted is some(known) and known.seed == session.seed and known.zone == session.zone

live drafts: List<Draft> = if @is_fresh { @drafted?.drafts else [] } else { [] }

// One for each limit, or none until the drafts are ready.
pub live changed_counts: List<Int> = if @drafts.is_empty() {
  []
} else {
  tradeoff.changed_counts(
    @drafts,
    session.decimal_places,
    session.zone.region(),
    session.town.homes,
  )
}

pub live chosen = polygon.choose(
  @drafts,
  session.corner_limit,
  session.decimal_places,
  session.zone.region(),
  session.town.homes,
)

pub live file_name = "{session.town.name.lower_ascii()}-delivery-zone.geojson"
pub live file_text = @chosen.map(found => geojson.write(found, session.town.name, session.promise))

task simplify {
  run while panel_tab.open == :export and drags.held_piece is none
  restart on session.seed, session.zone

  if @is_fresh { return }
  (seed, zone, homes) = (session.seed, session.zone, session.town.homes)
  found = await background.run(() => drafting.draft(zone.region(), homes))
  @drafted = Drafted { seed, zone, drafts: found }
}
