// The homes that are on the wrong side of the boundary.
import ../state/session
import ./home_table { HomeRow, HomeTable }

pub view Misplaced() {
  live rows = misplaced_rows()

  <section class="stack">
    <div class="heading"><h2>"{@rows.size.with_noun("home", "homes")} on the wrong side"</h2></div>
    <p class="note">"Choose one to see its ride on the map."</p>
    <HomeTable
      rows={@rows}
      label="Homes on the wrong side"
      status_label="Problem"
      sort="-seconds"
      empty="Every home is on the right side of the boundary."
      is_searchable
    />
  </section>
}

fn misplaced_rows() -> List<HomeRow> {
  var rows = List<HomeRow>()
  for index, verdict in session.verdicts {
    if verdict == :late { rows.push(HomeRow(index, "Slow")) }
    if verdict == :missed { rows.push(HomeRow(index, "Missed")) }
  }

  rows
}
