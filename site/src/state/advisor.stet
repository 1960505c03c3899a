// Keeps the suggestions up to date, and applies them.
import widgets/toasts
import ../rules/advice { Priority, Suggestion }
import ../rules/plan { Plan }
import ../rules/survey { Minutes, Tally, TimedHome }
import ../rules/zone { Zone }
import ./background
import ./drags
import ./selection
import ./session

data Question { zone: Zone, homes: List<TimedHome>, promise: Minutes, priority: Priority }

// An answer is kept with its question, so that it's never applied to any other plan.
data Answer { question: Question, tally: Tally, suggestions: List<Suggestion> }

live question = Question {
  zone: session.zone,
  homes: session.homes,
  promise: session.promise,
  priority: session.priority,
}

var answer: Answer? = none

// The position of the suggestion that the pointer or the focus is on.
var pointed_at: Size? = none

pub live is_fresh = @answer is some(known) and known.question == @question
pub live suggestions: List<Suggestion> = @answer?.suggestions else []
pub live tally_before = @answer?.tally else session.tally

pub live previewed = if @is_fresh and @pointed_at is some(index) {
  @suggestions.get(index)
} else {
  none
}

task think {
  run while drags.held_piece is none
  restart on @question

  if @is_fresh { return }

  // A slider or a held key may be about to change the plan again.
  await sleep(60ms)
  (asked, tally) = (@question, session.tally)
  found = await background.run(
    () => advice.suggest(asked.zone, asked.homes, asked.promise, asked.priority)
  )
  @answer = Answer { question: asked, tally, suggestions: found }
}

pub fn point_at(index: Size) { @pointed_at = index }

pub fn point_away_from(index: Size) {
  if @pointed_at == index { @pointed_at = none }
}

pub fn apply(index: Size) {
  session.commit(plan => {
    if @is_fresh and @suggestions.get(index) is some(chosen) { plan.set_zone(chosen.zone) }
  })
}

// Applies the best suggestion again and again, all as one step to undo. It ends because each move
// lowers the cost. If the manager changes anything but the export's settings meanwhile, it leaves
// the plan to her.
pub action improve() {
  skip if running

  session.interrupt()
  session.end_run()
  _ = Storage.set(:session, fitting_key, "yes")
  on_exit(() => _ = Storage.set(:session, fitting_key, none))
  var move_count = 0
  loop {
    expected = copy session.current
    await until @is_fresh or has_taken_over(expected)
    if has_taken_over(expected) { return say_cut_short() }
    best = @suggestions.first() else break
    selection.choose(none)
    session.settle_fitted(best.zone)
    move_count += 1
  }

  toasts.show("Fitted in {move_count.with_noun("move", "moves")}.", kind: :success)
}

fn has_taken_over(expected: Plan) -> Bool {
  session.current.with_export_settings_of(expected) != expected or drags.held_piece is not none
}

action say_cut_short() {
  restart if running

  // A change in another tab stops a fit while nobody is looking at this one.
  while not Window.is_visible() { await Window.wait_for(["visibilitychange"]) }
  toasts.show("The fit stopped before it was done.", kind: :warning, duration: 10s)
}

// The tab keeps this key while a fit runs, so it's still there if the page was reloaded meanwhile.
const fitting_key = "is_fitting"

task warn_of_reloaded_fit {
  if Storage.get(:session, fitting_key) is none { return }
  _ = Storage.set(:session, fitting_key, none)
  say_cut_short()
}
