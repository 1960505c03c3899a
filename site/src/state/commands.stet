// The changes that a single button makes. Each gives up any drag, and is one step to undo.
import widgets/toasts
import ../rules/advice { Priority }
import ../rules/geometry { Point }
import ../rules/grid { DecimalPlaces }
import ../rules/plan { Plan, most_kitchens }
import ../rules/polygon { CornerLimit }
import ../rules/survey
import ../rules/zone { Zone, most_cut_outs }
import ./inspector
import ./keeper
import ./session

// A new kitchen opens where it's needed most, which is by the included home that waits longest.
pub fn add_kitchen() {
  session.interrupt()
  if session.kitchens.size == most_kitchens { return }
  for index in survey.neediest_first(session.homes, session.verdicts) {
    junction = session.town.junction_serving(session.town.homes[index])
    if session.kitchens.has(junction) { continue }
    session.set_kitchens(session.kitchens + [junction])
    return session.settle()
  }
}

pub fn remove_kitchen(index: Size) {
  session.interrupt()
  if session.kitchens.size == 1 or index >= session.kitchens.size { return }
  session.set_kitchens(session.kitchens[..index] + session.kitchens[index + 1..])
  session.settle()
}

pub fn cut_out_round(home: Point) {
  session.interrupt()
  if session.zone.cut_outs.size == most_cut_outs {
    return toasts.show("There are five cut-outs already, which is the most that a zone can have.")
  }

  reshaped = session.zone.with_cut_out_round(home)
    else return toasts.show("There’s no room for a cut-out here, clear of the other curves.")
  session.reshape(reshaped)
  session.settle()
}

pub fn remove_cut_out(index: Size) {
  session.interrupt()
  if index >= session.zone.cut_outs.size { return }
  session.reshape(session.zone.without_cut_out(index))
  session.settle()
}

pub fn toggle_bridge(name: Str) {
  session.interrupt()
  others = session.closed_bridges.filter(closed => closed != name)
  session.set_closed_bridges(
    if session.closed_bridges.has(name) { others } else { others + [name] }
  )
  session.settle()
}

pub fn set_priority(choice: Priority) {
  session.interrupt()
  session.set_priority(choice)
  session.settle()
}

pub fn set_corner_limit(limit: CornerLimit) {
  session.interrupt()
  session.set_corner_limit(limit)
  session.settle()
}

pub fn set_decimal_places(count: DecimalPlaces) {
  session.interrupt()
  session.set_decimal_places(count)
  session.settle()
}

pub fn start_with_a_circle() {
  session.interrupt()
  session.replace(session.current.with_zone(Zone(plan.first_boundary())))
}

pub fn move_to_a_new_town() {
  session.interrupt()
  inspector.close()
  session.replace(session.current.moved_to(1 + Random.below(plan.last_seed)))
  toasts.show("Welcome to {session.town.name}. Undo takes you back.")
}

// It goes to the top first, so that the plan that it replaces can't push it out.
pub fn reopen(earlier: Plan) {
  session.interrupt()
  inspector.close()
  keeper.put_on_top(earlier)
  session.replace(earlier)
}
