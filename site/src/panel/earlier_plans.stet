// The plans that have been put aside, which can be reopened.
import ../rules/plan { Plan }
import ../rules/shelf { most_plans }
import ../rules/survey { Tally }
import ../state/commands
import ../state/keeper
import ../town/builder

pub view EarlierPlans() {
  <section class="stack">
    <div class="heading"><h2>"Earlier plans"</h2></div>
    if keeper.plans.is_empty() {
      <p class="note">
        "The last {most_plans} plans that you’ve worked on will appear here, when New town, Back to "
        "a circle or Reopen replaces them."
      </p>
    }
    <ul class="rows earlier-plans" tabindex="-1">
      for index, plan in keeper.plans key plan { <Row index={index} plan={plan}/> }
    </ul>
  </section>
}

view Row(index: Size, plan: Plan) {
  live town = builder.build(plan.seed)
  live homes = survey.time_homes(@town.homes, @town.rides_from(plan.kitchens, plan.closed_bridges))
  live tally = Tally.of(survey.judge(@homes, plan.zone().region(), plan.promise))

  <li>
    <span id="earlier-plan-{index}" class="grow">
      "{@town.name} "
      <small class="muted">
        "{@tally.late.with_commas()} slow, {@tally.missed.with_commas()} missed"
      </small>
    </span>
    <button class="small" aria-describedby="earlier-plan-{index}" on.click={commands.reopen(plan)}>
      "Reopen"
    </button>
  </li>
}
