import json
import test_tabs { BrowserTab, css, open_blank_tab, open_tab, wait }
import ../testing/reading { saved_plan }

with test_tabs

// What may happen between two repeats of a key.
type Interlude = nothing | other_handle | bridge | undo | other_tab

test "whatever happens while a key is held, Undo goes back through every step" {
  set_time_limit(120s)
  interludes = [each(Interlude.all), each(Interlude.all)]
  tab = open_tab("/")
  tab.focus("Handle 1")
  tab.key_down("down")

  // These are the plans that Undo should bring back, with the last one first.
  var earlier: List<Plan> = [Plan(1)], handle = 1
  for round, interlude in interludes {
    match interlude {
      :nothing => {}
      :other_handle => handle += 1
      :bridge => {
        earlier.insert(0, saved_plan(tab))
        tab.click(css("button.bridge[aria-label$='Cedar Bridge']"))
      }
      :undo => {
        tab.click("Undo")
        expect saved_plan(tab) == earlier.remove(0)
      }
      :other_tab => {
        tab.store(:local, "plan", json.encode(Plan { ..Plan(1), promise: 7 + round }))
        wait(1s)
        earlier.clear()
      }
    }

    if interlude != :nothing { earlier.insert(0, saved_plan(tab)) }
    tab.focus("Handle {handle}")
    tab.key_repeat("down")
    expect tab.is_disabled("Redo")
  }

  tab.key_up("down")
  for plan in earlier {
    tab.press("ctrl+z")
    expect saved_plan(tab) == plan
  }

  expect tab.is_disabled("Undo")
}
