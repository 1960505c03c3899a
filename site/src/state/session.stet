// The plan that's being worked on, and what follows from it.
//
// A gesture changes `current` as it goes. When it ends it's settled, as one step to undo, and if
// it's interrupted the plan goes back to how it was.
import storage
import extra/undo { History }
import widgets/toasts
import ../rules/plan { Plan }
import ../rules/survey { Tally }
import ../town/builder
import ./drags { Drag }
import ./keeper
import ./pieces { Piece }
import ./selection

live saved = storage.slot("plan", Plan(1), on.outside_change: follow_other_tab())

pub var current = @saved.value
var settled = @current
var history = History<Plan>.new(max_steps: 200)

// What may make many changes in a row, which are undone as one.
pub type Run = held_key(Piece) | fit

// The run that made the last step, while it may still add to it.
var open_run: Run? = none

// Each part of the plan is named by itself, so that moving a handle doesn't rebuild the town.
pub live seed = @current.seed
pub live zone = @current.zone()
live kitchen_sites = @current.kitchens
pub live closed_bridges = @current.closed_bridges
pub live promise = @current.promise
pub live priority = @current.priority
pub live corner_limit = @current.corner_limit
pub live decimal_places = @current.decimal_places

pub live town = builder.build(@seed)
pub live rides = @town.rides_from(@kitchen_sites, @closed_bridges)
pub live homes = survey.time_homes(@town.homes, @rides)
pub live verdicts = survey.judge(@homes, @zone.region(), @promise)
pub live tally = Tally.of(@verdicts)

// A kitchen stands at the junction that its rides start from, wherever a saved plan puts it.
pub live kitchens = @rides.kitchens.map(spot => @town.spots[spot])
tested claim every kitchen in @kitchens { @town.snap(kitchen) == kitchen }

pub live can_undo = @history.can_undo()
pub live can_redo = @history.can_redo()

// Changes the plan as part of a gesture, which has yet to be settled or interrupted.
pub fn adjust(change: fn(edit Plan)) { change(edit @current) }

// Makes a change that's a step of its own, in place of any gesture that's under way.
pub fn commit(change: fn(edit Plan)) {
  interrupt()

  // The change may read what follows from the plan, so it's made to a copy.
  var changed = copy @current
  change(edit changed)
  @current = changed
  settle()
}

// Makes a change that's a step, and lets a gesture go on. The gesture has yet to become its own
// step or be taken back, so the change is made both with and without it.
pub fn commit_beside_gesture(change: fn(edit Plan), run: Run) {
  var changed = copy @settled
  change(edit changed)
  record(changed, run)
  adjust(change)
}

pub fn settle(run: Run? = none) { record(@current, run) }

// A change is a step of its own, unless it's part of the run that made the last one.
fn record(take plan: Plan, run: Run?) {
  if plan == @settled { return }
  if run is none or run != @open_run { @history.record(@settled) }
  @open_run = run
  @settled = plan
  @saved.set(@settled)
}

// Puts the plan aside and opens another, as one step to undo.
pub fn replace(take other: Plan) {
  // The plan that's about to be overwritten may be another tab's, which this one hasn't heard of.
  @saved.read_again()
  if other.is_same_as(@settled) { return }
  keeper.put_aside(@settled)
  @current = other
  settle()
}

pub fn end_run() { @open_run = none }

pub fn finish(drag: Drag) {
  drags.end(drag)
  settle()
}

// Takes back any gesture that's under way. It comes before whatever may renumber the handles, so it
// also leaves none chosen.
pub fn interrupt() {
  @current = @settled
  drags.cancel_all()
  selection.clear()
}

// A button that's let go in another window may never be reported.
task interrupt_on_leaving {
  run while drags.are_under_way

  await Window.wait_for(["blur"])
  interrupt()
}

pub fn undo() { travel((history, plan) => history.undo(edit plan)) }
pub fn redo() { travel((history, plan) => history.redo(edit plan)) }

// In the middle of a gesture, Undo and Redo only take that back.
fn travel(step: fn(edit History<Plan>, edit Plan)) {
  if @current == @settled and not drags.are_under_way {
    step(edit @history, edit @settled)
    end_run()
    @saved.set(@settled)
  }

  interrupt()
}

// The history goes too, or Undo would erase the other tab's work.
fn follow_other_tab() {
  @history.clear()
  end_run()
  @settled = @saved.value
  interrupt()
}

task warn_of_unreadable_plan {
  run while @saved.is_unreadable

  toasts.show(
    "The saved plan couldn’t be read, so this is a new one.",
    kind: :warning,
    duration: 0s,
  )
}
