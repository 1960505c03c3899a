// The plans that have been put aside, with the newest first.
import json { Json }
import ./plan { Plan }

pub const most_plans = 10
type Plans = List<Plan> where it.size <= most_plans

pub type Shelf { pub readonly plans: Plans }
  claim every later in 0..@plans.size {
    every earlier in 0..later { not @plans[later].is_same_as(@plans[earlier]) }
  }

pub Shelf is Json

pub fn Shelf.new() -> Shelf { Shelf { plans: [] } }

pub fn Shelf.put_on_top(edit self, plan: Plan) {
  spec before = old @plans
  claim if before.all(listed => not listed.is_same_as(plan)) {
    @plans == [plan] + before[..min(before.size, 9)]
  }

  claim every place, listed in before {
    if listed.is_same_as(plan) { @plans == [plan] + before[..place] + before[place + 1..] }
  }

  // No other plan is lost, or goes down by more than one place, unless it was the tenth.
  claim every place, listed in before {
    listed.is_same_as(plan)
      or place == 9
      or @plans.get(place) == listed
      or @plans.get(place + 1) == listed
  }

  var others: List<Plan> = copy @plans
  if others.find_where(listed => listed.is_same_as(plan)) is some(place) {
    _ = others.remove(place)
  }

  others.truncate(most_plans - 1)
  @plans = [plan] + others
}
