// Compares the verdicts on the page with the model's.
import test_tabs { BrowserTab, css }
import ../rules/geometry { Point }
import ../rules/plan { Plan }
import ../rules/survey { Verdict }
import ../town/builder
import ./model { verdicts_within }
import ./reading { drawn_cut_outs, drawn_points, saved_plan }

// The verdicts for the curves that are on the screen, and the rest of this plan.
pub fn expected_verdicts(tab: BrowserTab, plan: Plan) -> List<Verdict> {
  verdicts_within(drawn_points(tab, ".outline"), drawn_cut_outs(tab), plan)
}

pub fn expect_homes_judged(tab: BrowserTab, plan: Plan) {
  homes = builder.build(plan.seed).homes
  verdicts = expected_verdicts(tab, plan)
  for verdict in Verdict.all {
    var places = List<Point>()
    for index, home in homes {
      if verdicts[index] == verdict { places.push(home.place) }
    }

    expect drawn_points(tab, ".homes .{verdict.name}") == places
    expect tab.texts(css(".score.{verdict.name} dt")) == [verdict.label]
    expect tab.texts(css(".score.{verdict.name} dd")) == [places.size.with_commas()]
  }
}

// Both tabs show the plan that's saved, which is returned.
pub fn expect_tabs_agree(first: BrowserTab, second: BrowserTab) -> Plan {
  plan = saved_plan(first)
  for tab in [first, second] {
    expect drawn_points(tab, ".outline") == plan.boundary.outline
    expect_homes_judged(tab, plan)
  }

  plan
}
