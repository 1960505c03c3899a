// What makes a step to undo.
import json
import math { pi }
import test_tabs { BrowserTab, css, open_blank_tab, open_tab, wait }
import ../testing/reading { handle_place, saved_plan }
import ../testing/steps { first_visit }

with test_tabs

test "each press of an arrow key is a step of its own" {
  tab = open_tab("/")
  tab.press_in("Handle 1", "down")
  tab.press("down")
  tab.click("Undo")
  expect handle_place(tab, 1).y == 2880
}

test "an arrow key that's held down is undone in one step" {
  tab = open_tab("/")
  tab.focus("Handle 1")
  tab.key_down("down")
  for _ in 0..4 { tab.key_repeat("down") }
  tab.key_up("down")
  expect handle_place(tab, 1).y == 3600
  tab.click("Undo")
  expect handle_place(tab, 1).y == 2700 and tab.is_disabled("Undo")
}

test "a key that was already held when a handle was chosen makes a step to undo" {
  tab = open_tab("/")
  tab.key_down("down")
  tab.click("Handle 1")
  tab.key_repeat("down")
  tab.key_up("down")
  expect handle_place(tab, 1).y == 2880
  tab.press("ctrl+z")
  expect handle_place(tab, 1).y == 2700
}

test "the last 200 changes can be undone, and no more" {
  set_time_limit(5m)
  tab = first_visit()
  start = handle_place(tab, 1)
  tab.focus("Handle 1")
  for press in 0..205 {
    tab.press(if press % 2 == 0 { "down" } else { "up" })
  }

  for _ in 0..200 {
    expect tab.is_enabled("Undo")
    tab.press("ctrl+z")
  }

  expect tab.is_disabled("Undo") and handle_place(tab, 1) == start.moved(20.0, pi / 2.0)
}

// What may happen between two repeats of a key.
type Interlude = nothing | other_handle | bridge | undo | other_tab

test "whatever happens while a key is held, Undo goes back through every step" {
  set_time_limit(120s)
  interludes = [each(Interlude.all), each(Interlude.all)]
  tab = open_tab("/")
  tab.focus("Handle 1")
  tab.key_down("down")

  // These are the plans that Undo should bring back, with the last one first.
  var earlier: List<Plan> = [Plan(1)], handle = 1
  for round, interlude in interludes {
    match interlude {
      :nothing => {}
      :other_handle => handle += 1
      :bridge => {
        earlier.insert(0, saved_plan(tab))
        tab.click(css("button.bridge[aria-label$='Cedar Bridge']"))
      }
      :undo => {
        tab.click("Undo")
        expect saved_plan(tab) == earlier.remove(0)
      }
      :other_tab => {
        tab.store(:local, "plan", json.encode(Plan { ..Plan(1), promise: 7 + round }))
        wait(1s)
        earlier.clear()
      }
    }

    if interlude != :nothing { earlier.insert(0, saved_plan(tab)) }
    tab.focus("Handle {handle}")
    tab.key_repeat("down")
    expect tab.is_disabled("Redo")
  }

  tab.key_up("down")
  for plan in earlier {
    tab.press("ctrl+z")
    expect saved_plan(tab) == plan
  }

  expect tab.is_disabled("Undo")
}
