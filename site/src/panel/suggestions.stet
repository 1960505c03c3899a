// The suggested moves, and what each would do.
import icons { Icon }
import math { tau }
import ../map/handles
import ../map/homes { Swatch }
import ../rules/advice { Priority, Remedy, Suggestion }
import ../rules/geometry
import ../rules/handle_search { Move }
import ../rules/survey { Verdict }
import ../state/advisor
import ../state/commands
import ../state/fit
import ../state/pieces { Handle }
import ../state/session

pub view Suggestions() {
  live is_done = advisor.is_fresh and advisor.suggestions.is_empty()

  <section class="stack">
    <div class="heading">
      <h2>"Suggested moves"</h2>
      <button
        class="primary small"
        disabled={@is_done}
        on.click={if fit.run.running { fit.run.stop() } else { fit.run() }}
      >
        if fit.run.running {
          <Icon name={icons.pause}/>"Stop fitting"
        } else {
          <Icon name={icons.wand_sparkles}/>"Fit it for me"
        }
      </button>
    </div>
    <ol class="rows suggestions" aria-busy={not advisor.is_fresh} tabindex="-1">
      for index, suggestion in advisor.suggestions key index {
        <Row index={index} suggestion={suggestion}/>
      }
    </ol>
    if advisor.suggestions.is_empty() { <p class="note verdict">{why_none()}</p> }
  </section>
  <Priorities/>
}

fn why_none() -> Str {
  if not advisor.is_fresh { return "Looking for moves…" }
  if session.tally.misplaced() == 0 { return "Every home is on the right side of the boundary." }
  "No single move or cut-out that was tried is worth making. Drag a handle a long way, or move a kitchen, to get new ones."
}

view Row(index: Size, suggestion: Suggestion) {
  // An earlier row in this place may have gone without hearing the pointer or the focus leave.
  task start_unpointed { advisor.point_away_from(index) }

  <li on.pointerenter={advisor.point_at(index)} on.pointerleave={advisor.point_away_from(index)}>
    <div class="grow">
      <div class="move">{words_for(suggestion.remedy)}</div>
      <div class="effects">
        <Effect verdict={:late} word="slow" suggestion={suggestion}/>
        <Effect verdict={:missed} word="missed" suggestion={suggestion}/>
      </div>
    </div>
    <button
      class="small"
      aria-label="Apply suggestion {index + 1}"
      aria-disabled={not advisor.is_fresh}
      on.focus={advisor.point_at(index)}
      on.blur={advisor.point_away_from(index)}
      on.click={advisor.apply(index)}
    >
      "Apply"
    </button>
  </li>
}

view Effect(verdict: Verdict, word: Str, suggestion: Suggestion) {
  live change = suggestion.tally.count_of(verdict) - advisor.tally_before.count_of(verdict)

  if @change != 0 {
    <span class="effect {verdict.name}" class.better={@change < 0}>
      <Swatch verdict={verdict}/>
      "{@change.abs()} {if @change < 0 { "fewer" } else { "more" }} {word}"
    </span>
  }
}

const compass = [
  "east", "south-east", "south", "south-west", "west", "north-west", "north", "north-east",
]

fn words_for(remedy: Remedy) -> Text {
  match remedy {
    :move(move) => describe(move)
    :cut_out(pocket) => {
      nearest = geometry.nearest(session.homes.map(home => home.place), pocket.center)
        else panic("a town has homes")
      "Add a cut-out near {session.town.homes[nearest].address}"
    }
    :remove(index) => "Remove cut-out {index + 1}"
  }
}

fn describe(move: Move) -> Text {
  eighths = (8.0 * move.from.angle_to(move.to) / tau).round().to_int_clamped(-4, 4)
  way = "{move.from.meters_to(move.to).to_fixed(0)} m {compass[eighths.floor_mod(8)]}"
  index = if move.is_new { move.handle - 1 } else { move.handle }
  name = handles.name_of(Handle { curve_id: move.curve_id, index })
  if move.is_new { "Add a handle after {name}, {way}" } else { "Move handle {name} by {way}" }
}

view Priorities() {
  <section class="stack">
    <div class="heading">
      <h2 id="priority">"Favor"</h2>
      <div class="segmented" role="group" aria-labelledby="priority">
        for choice in Priority.all {
          <button
            class="small"
            aria-pressed={choice == session.priority}
            on.click={commands.set_priority(choice)}
          >
            {choice.label}
          </button>
        }
      </div>
    </div>
    <p class="note">
      match session.priority {
        :punctuality => "One slow home is as bad as three missed ones."
        :balance => "A slow home and a missed one are equally bad."
        :reach => "One missed home is as bad as three slow ones."
      }
    </p>
  </section>
}
