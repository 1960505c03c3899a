// The polygon that stands in for the zone, and the homes that it treats differently.
import browser
import icons { Icon }
import extra/code_view
import ../rules/corner_limit { all_limits, fewest_corners, most_corners }
import ../rules/grid { DecimalPlaces }
import ../rules/polygon { Polygon }
import ../rules/survey { Tally }
import ../rules/tradeoff
import ../state/commands
import ../state/exporter
import ../state/fit
import ../state/session
import ./home_table { HomeRow, HomeTable }
import ./slider { Slider }

pub view Export() {
  <section class="stack">
    <div class="heading">
      <h2>"Corner limit"</h2>
      <output>"{session.corner_limit} corners"</output>
    </div>
    <Chart/>
    <Slider
      id="corner-limit"
      aria-label="Corner limit"
      min={fewest_corners}
      max={most_corners}
      at={session.corner_limit}
      on.slide={session.adjust(plan => plan.corner_limit = value)}
    />
  </section>
  <Decimals/>
  if fit.run.running {
    <p class="fitting" role="status">"The zone is still being fitted."</p>
  }
  if exporter.chosen is some(chosen) and exporter.file_text is some(text) {
    <Comparison chosen={chosen} text={text}/>
  } else {
    <p class="note" role="status">"Fitting a polygon to the curve…"</p>
  }
}

view Decimals() {
  <section class="stack">
    <div class="heading">
      <h2 id="decimals">"Decimal places"</h2>
      <div class="segmented" role="group" aria-labelledby="decimals">
        for count in 4..=6 {
          <button
            class="small"
            aria-pressed={count == session.decimal_places}
            on.click={commands.set_decimal_places(count)}
          >
            "{count}"
          </button>
        }
      </div>
    </div>
    <p class="note step">
      "A step in the last place is about {step_length(session.decimal_places)}."
    </p>
  </section>
}

table step_length(decimals: DecimalPlaces) -> Str {
  4 => "11 m"
  5 => "1 m"
  6 => "11 cm"
}

const bar_count = all_limits.size
const chart_height = 40.0

// A bar for each limit. Its height is a square root, so that a single home still shows.
view Chart() {
  live counts = exporter.changed_counts
  live scale = chart_height / F64(max(@counts.max() else 0, 1)).sqrt()

  <svg
    class="chart"
    viewBox="0 0 {4 * bar_count} {chart_height + 2.0}"
    role="img"
    aria-label="The number of homes that change sides at each limit"
  >
    for index, count in @counts key index {
      height = F64(count).sqrt() * @scale + 2.0
      <rect
        class.exact={count == 0}
        class.chosen={all_limits[index] == session.corner_limit}
        x={4 * index}
        y={chart_height + 2.0 - height}
        width="3"
        height={height}
      />
    }
    <text x={4 * bar_count} y="10">"Homes that change sides at each limit"</text>
  </svg>
}

view Comparison(chosen: Polygon, text: Str) {
  live fewest = tradeoff.fewest_exact(exporter.changed_counts)

  <section class="stack comparison">
    <p class="outcome" class.exact={chosen.changed_count() == 0} role="status">{outcome(chosen)}</p>
    <Consequences chosen={chosen}/>
    <div class="row">
      <button
        id="download"
        class="primary"
        on.click={Files.download(File([text], exporter.file_name))}
      >
        <Icon name={icons.download}/>"Download GeoJSON"
      </button>
      if @fewest is some(count) and count != session.corner_limit {
        <button
          on.click={
            commands.set_corner_limit(count)
            Window.focus("download")
          }
        >
          "Exact with {count} corners"
        </button>
      }
    </div>
    if chosen.changed_count() > 0 {
      <HomeTable
        rows={changed_rows(chosen)}
        label="Homes that change sides"
        status_label="Change"
        sort="status"
      />
    }
    <details>
      <summary>"See or copy the file"</summary>
      <code_view.Code text={text} language="json" title={exporter.file_name} line_numbers={false}/>
    </details>
  </section>
}

// It's the polygon that takes orders, so it has figures of its own.
view Consequences(chosen: Polygon) {
  live verdicts = survey.judge(session.homes, chosen.region, session.promise)
  live tally = Tally.of(@verdicts)
  live cut_off = survey.count_included_unreachable(session.homes, @verdicts)
  live unholed = session.zone.cut_outs.size - chosen.region.holes.size

  <p class="figures">
    "The polygon includes " <strong>{@tally.late.with_noun("slow home", "slow homes")}</strong>
    ", {@cut_off.with_commas()} with no route, and misses "
    <strong>{@tally.missed.with_noun("quick one", "quick ones")}</strong>"."
  </p>
  if @unholed > 0 {
    <p class="unholed">
      "{@unholed.with_noun("cut-out has", "cut-outs have")} no hole at this limit."
    </p>
  }
}

fn outcome(chosen: Polygon) -> Text {
  opening = "With {chosen.region.corner_count()} corners"
  if chosen.changed_count() == 0 {
    drawn = if session.zone.cut_outs.is_empty() { "curve" } else { "zone" }
    return "{opening}, the polygon includes exactly the same homes as the {drawn}."
  }

  "{opening}, {chosen.changed_count().with_noun("home changes", "homes change")} sides: "
    + "{chosen.added.size} added and {chosen.dropped.size} dropped."
}

fn changed_rows(chosen: Polygon) -> List<HomeRow> {
  var rows = List<HomeRow>()
  for index, home in session.town.homes {
    if chosen.added.has(home) { rows.push(HomeRow(index, "Added")) }
    if chosen.dropped.has(home) { rows.push(HomeRow(index, "Dropped")) }
  }

  rows
}
