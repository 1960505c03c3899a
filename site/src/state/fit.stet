// Fit it for me, which applies the best suggestion again and again, all as one step to undo. It
// ends because each move lowers the cost. If it stops any sooner, and not by its own button, it
// says so.
import widgets/toasts
import ../rules/plan { Plan }
import ./advisor
import ./drags
import ./selection
import ./session

// The tab keeps this key while a fit runs, so it's still there if the page was reloaded meanwhile.
const storage_key = "is_fitting"

pub action run() {
  skip if running

  session.interrupt()
  session.end_run()
  _ = Storage.set(:session, storage_key, "yes")
  on_exit(() => _ = Storage.set(:session, storage_key, none))
  var move_count = 0
  loop {
    left = copy session.current
    await until advisor.is_fresh or must_stop(left)
    if must_stop(left) { return warn_of_stop() }
    best = advisor.suggestions.first() else break
    selection.choose(none)
    session.commit_beside_gesture(plan => plan.set_zone(best.zone), run: :fit)
    move_count += 1
  }

  toasts.show("Fitted in {move_count.with_noun("move", "moves")}.", kind: :success)
}

// The plan is the manager's again once she takes hold of a piece, or changes it from how the fit
// left it. The export's settings don't count, since they make no difference to the suggestions.
fn must_stop(left: Plan) -> Bool {
  now = Plan {
    ..session.current,
    corner_limit: left.corner_limit,
    decimal_places: left.decimal_places,
  }

  now != left or drags.held_piece is not none
}

action warn_of_stop() {
  restart if running

  // A change in another tab stops a fit while nobody is looking at this one.
  while not Window.is_visible() { await Window.wait_for(["visibilitychange"]) }
  toasts.show("The fit stopped before it was done.", kind: :warning, duration: 10s)
}

task warn_after_reload {
  if Storage.get(:session, storage_key) is none { return }
  _ = Storage.set(:session, storage_key, none)
  warn_of_stop()
}
