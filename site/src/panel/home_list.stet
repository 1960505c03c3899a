// The Homes tab. It lists the homes that are on the wrong side, or all of them, which is how the
// keys reach a home that a mouse would point at.
import ../rules/survey { Verdict }
import ../state/session
import ./home_table { HomeRow, HomeTable }

pub view HomeList() {
  var lists_all = false
  live rows = listed_rows(@lists_all)

  <section class="stack">
    <div class="heading">
      <h2>
        if @lists_all {
          "All {@rows.size.with_commas()} homes"
        } else {
          "{@rows.size.with_noun("home", "homes")} on the wrong side"
        }
      </h2>
      <label><input type="checkbox" checked={edit @lists_all}/>"List every home"</label>
    </div>
    <p class="note">"Choose one to see its ride on the map."</p>
    <HomeTable
      rows={@rows}
      label={if @lists_all { "All homes" } else { "Homes on the wrong side" }}
      status_label="Verdict"
      sort="-seconds"
      empty="Every home is on the right side of the boundary."
      is_searchable
    />
  </section>
}

table status_of(verdict: Verdict) -> Str {
  :served   => "Served"
  :late     => "Slow"
  :missed   => "Missed"
  :left_out => "Left out"
}

fn listed_rows(lists_all: Bool) -> List<HomeRow> {
  var rows = List<HomeRow>()
  for index, verdict in session.verdicts {
    if lists_all or verdict is :late | :missed { rows.push(HomeRow(index, status_of(verdict))) }
  }

  rows
}
