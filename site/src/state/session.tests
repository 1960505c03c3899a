import json
import test_tabs { BrowserTab, css, open_blank_tab, open_tab, wait }
import ../rules/geometry
import ../testing/reading { drawn_points, saved_plan }
import ../testing/steps { open_with }

with test_tabs

test "an interrupted touch leaves the promise as it was" {
  tab = open_with(Plan(1), has_touch_screen: true)
  tab.finger_down("Longest ride, in minutes", 200.0, 8.0)
  tab.finger_move("Longest ride, in minutes", 240.0, 8.0)
  expect tab.texts(css("output")) == ["13 minutes"]
  tab.cancel_touch()
  wait(1s)
  expect tab.texts(css("output")) == ["5 minutes"] and tab.is_disabled("Undo")
}

type Ending = lifted | interrupted | undone | other_panel

fn shown_plan(tab: BrowserTab, panel: Str) -> (List<Text>, List<geometry.Point>) {
  tab.press_in(panel, "enter")
  (tab.texts(css(".score dd, output")), drawn_points(tab, ".outline"))
}

test "however a drag ends, it's either saved or taken back, and nothing else is" {
  set_time_limit(120s)
  (panel, control, x) = each(
    ("Zone", "Handle 1", 12.0),
    ("Zone", "Kitchen A", 12.0),
    ("Zone", "Longest ride, in minutes", 200.0),
    ("Export", "Corner limit", 200.0),
  )
  tab = open_with(Plan(1), has_touch_screen: true)
  for ending in Ending.all {
    // An earlier step is there for a stray Undo to take.
    tab.press_in("Kitchen B", "up")
    before = shown_plan(tab, panel)
    tab.finger_down(control, x, 8.0)
    tab.finger_move(control, x + if ending == :lifted { 70.0 } else { -70.0 }, 8.0)
    match ending {
      :lifted => {}
      :interrupted => tab.cancel_touch()
      :undone => tab.press("ctrl+z")
      :other_panel => tab.press_in("Town", "enter")
    }

    if ending != :interrupted { tab.finger_up() }
    after = shown_plan(tab, panel)
    expect (after == before) == (ending != :lifted)
    tab.reload()
    expect shown_plan(tab, panel) == after
  }
}

// What may happen between two repeats of a key.
type Interlude = nothing | other_handle | bridge | undo | other_tab

test "whatever happens while a key is held, Undo goes back through every step" {
  set_time_limit(120s)
  interludes = [each(Interlude.all), each(Interlude.all)]
  tab = open_tab("/")
  tab.focus("Handle 1")
  tab.key_down("down")

  // These are the plans that Undo should bring back, with the last one first.
  var earlier: List<Plan> = [Plan(1)], handle = 1
  for round, interlude in interludes {
    match interlude {
      :nothing => {}
      :other_handle => handle += 1
      :bridge => {
        earlier.insert(0, saved_plan(tab))
        tab.click(css("button.bridge[aria-label$='Cedar Bridge']"))
      }
      :undo => {
        tab.click("Undo")
        expect saved_plan(tab) == earlier.remove(0)
      }
      :other_tab => {
        tab.store(:local, "plan", json.encode(Plan { ..Plan(1), promise: 7 + round }))
        wait(1s)
        earlier.clear()
      }
    }

    if interlude != :nothing { earlier.insert(0, saved_plan(tab)) }
    tab.focus("Handle {handle}")
    tab.key_repeat("down")
    expect tab.is_disabled("Redo")
  }

  tab.key_up("down")
  for plan in earlier {
    tab.press("ctrl+z")
    expect saved_plan(tab) == plan
  }

  expect tab.is_disabled("Undo")
}
