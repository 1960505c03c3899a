// Keeps the suggestions up to date, and applies them.
import ../rules/advice { Priority, Suggestion }
import ../rules/survey { Minutes, Tally, TimedHome }
import ../rules/zone { Zone }
import ./background
import ./drags
import ./session

data Question { zone: Zone, homes: List<TimedHome>, promise: Minutes, priority: Priority }

// An answer is kept with its question, so that it's never applied to any other plan.
data Answer { question: Question, tally: Tally, suggestions: List<Suggestion> }

live question = Question {
  zone: session.zone,
  homes: session.homes,
  promise: session.promise,
  priority: session.priority,
}

var answer: Answer? = none

// The position of the suggestion that the pointer or the focus is on.
var pointed_at: Size? = none

pub live is_fresh = @answer is some(known) and known.question == @question
pub live suggestions: List<Suggestion> = @answer?.suggestions else []
pub live tally_before = @answer?.tally else session.tally

pub live previewed = if @is_fresh and @pointed_at is some(index) {
  @suggestions.get(index)
} else {
  none
}

task think {
  run while drags.held_piece is none
  restart on @question

  if @is_fresh { return }

  // A slider or a held key may be about to change the plan again.
  await sleep(60ms)
  (asked, tally) = (@question, session.tally)
  found = await background.run(
    () => advice.suggest(asked.zone, asked.homes, asked.promise, asked.priority)
  )
  @answer = Answer { question: asked, tally, suggestions: found }
}

pub fn point_at(index: Size) { @pointed_at = index }

pub fn point_away_from(index: Size) {
  if @pointed_at == index { @pointed_at = none }
}

pub fn apply(index: Size) {
  session.commit(plan => {
    if @is_fresh and @suggestions.get(index) is some(chosen) { plan.set_zone(chosen.zone) }
  })
}
