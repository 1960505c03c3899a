// The promised riding time, on a chart of how long the rides take.
import ../rules/spread { band_count, bands_a_minute }
import ../rules/survey { Tally, Verdict }
import ../state/session
import ./slider { Slider }

const band_width = 10.0
const chart_height = 56.0

pub view Promise() {
  <section class="stack">
    <div class="heading"><h2>"Longest ride"</h2><output>"{session.promise} minutes"</output></div>
    <Chart/>
    <Slider
      id="longest-ride"
      class="slider"
      aria-label="Longest ride, in minutes"
      min="2"
      max="15"
      at={session.promise}
      on.slide={session.adjust(plan => plan.promise = value)}
    />
  </section>
}

view Chart() {
  live bands = spread.by_band(session.homes, session.verdicts)
  live scale = chart_height / F64(max(@bands.map(band => band.total()).max() else 0, 1))
  live promise_x = F64(session.promise * bands_a_minute) * band_width

  <svg
    class="chart"
    viewBox="-2 -3 {F64(band_count) * band_width + 26.0} {chart_height + 16.0}"
    role="img"
    aria-label="The number of homes at each riding time"
  >
    for index, band in @bands key index { <Bar index={index} band={band} scale={@scale}/> }
    <path class="promise" d="M{@promise_x} -3V{chart_height}"/>
    for minutes in [0, 3, 6, 9, 12] {
      <text x={F64(minutes * bands_a_minute) * band_width} y={chart_height + 11.0}>
        "{minutes} min"
      </text>
    }
    <text x={(F64(band_count) - 3.2) * band_width} y={chart_height + 11.0}>"15+ or never"</text>
  </svg>
}

// The included homes are at the bottom, and the rest are on top of them.
view Bar(index: Int, band: Tally, scale: F64) {
  live inside = F64(band.included()) * scale
  live outside = F64(band.missed + band.left_out) * scale
  live is_quick = band.served + band.missed > 0
  live x = F64(index) * band_width + 1.0

  <g class="bar">
    <rect
      class={if @is_quick { "served" } else { "late" }}
      x={@x}
      y={chart_height - @inside}
      width="8"
      height={@inside}
    />
    <rect
      class={if @is_quick { "missed" } else { "left_out" }}
      x={@x}
      y={chart_height - @inside - @outside}
      width="8"
      height={@outside}
    />
  </g>
}
