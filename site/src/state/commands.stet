// The changes that a single button makes. Each gives up any drag, and is one step to undo.
import widgets/toasts
import ../rules/advice { Priority }
import ../rules/corner_limit { CornerLimit }
import ../rules/geometry { Point }
import ../rules/grid { DecimalPlaces }
import ../rules/plan { Plan, most_kitchens }
import ../rules/survey
import ../rules/zone { Refusal, Zone }
import ./inspector
import ./keeper
import ./session

// A new kitchen opens where it's needed most, which is by the included home that waits longest.
pub fn add_kitchen() {
  session.commit(plan => {
    if session.kitchens.size == most_kitchens { return }
    for index in survey.neediest_first(session.homes, session.verdicts) {
      junction = session.town.junction_serving(session.town.homes[index])
      if session.kitchens.has(junction) { continue }
      plan.kitchens = session.kitchens + [junction]
      break
    }
  })
}

pub fn remove_kitchen(index: Size) {
  session.commit(plan => {
    if session.kitchens.size == 1 or index >= session.kitchens.size { return }
    plan.kitchens = session.kitchens[..index] + session.kitchens[index + 1..]
  })
}

pub fn cut_out_round(home: Point) {
  session.commit(plan => {
    reshaped = session.zone.with_cut_out_round(home) catch refusal {
      return toasts.show(why_no_cut_out(refusal))
    }

    plan.set_zone(reshaped)
  })
}

table why_no_cut_out(refusal: Refusal) -> Str {
  :too_many_cut_outs => "There are five cut-outs already, which is the most that a zone can have."
  else               => "There’s no room for a cut-out here, clear of the other curves."
}

pub fn remove_cut_out(index: Size) {
  session.commit(plan => {
    if index < session.zone.cut_outs.size { plan.set_zone(session.zone.without_cut_out(index)) }
  })
}

pub fn toggle_bridge(name: Str) {
  session.commit(plan => {
    others = plan.closed_bridges.filter(closed => closed != name)
    plan.closed_bridges = if plan.closed_bridges.has(name) { others } else { others + [name] }
  })
}

pub fn set_priority(choice: Priority) { session.commit(plan => plan.priority = choice) }

pub fn set_corner_limit(limit: CornerLimit) { session.commit(plan => plan.corner_limit = limit) }

pub fn set_decimal_places(count: DecimalPlaces) {
  session.commit(plan => plan.decimal_places = count)
}

pub fn start_with_a_circle() {
  session.interrupt()
  session.replace(session.current.with_zone(Zone(plan.first_boundary())))
}

pub fn move_to_a_new_town() {
  session.interrupt()
  inspector.close()
  session.replace(session.current.moved_to(1 + Random.below(plan.last_seed)))
  toasts.show("Welcome to {session.town.name}. Undo takes you back.")
}

// It goes to the top first, so that the plan that it replaces can't push it out.
pub fn reopen(earlier: Plan) {
  session.interrupt()
  inspector.close()
  keeper.put_on_top(earlier)
  session.replace(earlier)
}
