// Keeps the plans that have been put aside, in the browser and the same in every tab.
import json
import storage
import widgets/toasts
import ../rules/plan { Plan }
import ../rules/shelf { Shelf }

const storage_key = "earlier_plans"

live saved = storage.slot(storage_key, Shelf())
pub live plans = @saved.value.plans

pub fn put_aside(plan: Plan) {
  if plan.is_untouched() or put_on_top(plan) { return }
  toasts.show(
    "The old plan couldn’t be kept, as the browser wouldn’t store it. Undo brings it back.",
    kind: :warning,
    duration: 0s,
  )
}

// Returns false if the browser wouldn't store the list. The slot's own `change` would then list a
// plan that isn't kept, and stop following other tabs, so this writes past it.
pub fn put_on_top(plan: Plan) -> ignorable Bool {
  @saved.read_again()
  if @saved.is_unreadable {
    _ = Storage.set(:local, "{storage_key}.unread", Storage.get(:local, storage_key))
  }

  var newest = copy @saved.value
  newest.put_on_top(plan)
  Storage.set(:local, storage_key, json.encode(newest))
}

task warn_of_unreadable_list {
  run while @saved.is_unreadable

  toasts.show(
    "The list of earlier plans couldn’t be read, so it starts again.",
    kind: :warning,
    duration: 0s,
  )
}
