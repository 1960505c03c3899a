// The zone's cut-outs, and the homes that each keeps out.
import ../rules/curve { Curve }
import ../rules/survey
import ../rules/zone { most_cut_outs }
import ../state/commands
import ../state/session

pub view CutOuts() {
  <section class="stack">
    <div class="heading"><h2>"Cut-outs"</h2></div>
    if session.zone.cut_outs.is_empty() {
      <p class="note">
        "To leave out a slow pocket, choose an included home and press Cut out here. A zone can have "
        "{most_cut_outs} cut-outs."
      </p>
    }
    <ol class="rows cut-outs" tabindex="-1">
      for index, cut_out in session.zone.cut_outs key index {
        <Row index={index} cut_out={cut_out}/>
      }
    </ol>
  </section>
}

view Row(index: Size, cut_out: Curve) {
  live kept_out = survey.count_kept_out(session.homes, cut_out.outline, session.promise)

  <li>
    <span class="grow">
      <strong>"{index + 1}."</strong>
      " Keeps out {@kept_out.slow.with_noun("slow home", "slow homes")} and "
      "{@kept_out.quick.with_noun("quick one", "quick ones")}"
    </span>
    <button
      class="small"
      aria-label="Remove cut-out {index + 1}"
      on.click={commands.remove_cut_out(index)}
    >
      "Remove"
    </button>
  </li>
}
