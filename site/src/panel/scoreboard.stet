// How many homes have each verdict. It's the map's legend too.
import ../map/homes { Swatch }
import ../rules/survey { Verdict }
import ../state/session

const order: List<Verdict> = [:late, :missed, :served, :left_out]

pub view Scoreboard() {
  live area = session.zone.region().square_kilometers()
  live cut_off = survey.count_included_unreachable(session.homes, session.verdicts)

  <section class="scoreboard" aria-label="Homes by verdict">
    <dl>
      for verdict in order {
        <div class="score {verdict.name}">
          <dt><Swatch verdict={verdict}/>{verdict.label}</dt>
          <dd>{session.tally.count_of(verdict).with_commas()}</dd>
        </div>
      }
    </dl>
    <p class="coverage muted">
      "The zone covers {@area.to_fixed(1)} km² and {session.tally.included().with_noun("home", "homes")}."
      if @cut_off > 0 {
        " No route reaches {@cut_off} of them, which always {if @cut_off == 1 { "counts" } else { "count" }} as slow."
      }
    </p>
  </section>
}
