// What the page is for, and how to work it.
import widgets/dialog
import widgets/shortcuts { Command }
import ./state/inspector
import ./state/session
import ./town/layout { StreetKind }

pub type Shortcut = undo | redo | cancel | help

pub const commands: List<Command<Shortcut>> = [
  Command { id: :undo, label: "Undo", keys: "mod+z" },
  Command { id: :redo, label: "Redo", keys: "mod+shift+z" },
  Command { id: :cancel, label: "Cancel a drag, or close a ride", keys: "escape" },
  Command { id: :help, label: "Show this help", keys: "?" },
]

var is_open = false

pub fn run(shortcut: Shortcut) {
  match shortcut {
    :undo => session.undo()
    :redo => session.redo()
    :help => @is_open = true
    :cancel => {
      session.interrupt()
      inspector.close()
    }
  }
}

fn speed_on(kind: StreetKind) -> Text { "{kind.kilometers_an_hour.to_fixed(0)} km/h" }

pub view Help() {
  if @is_open {
    <dialog.Dialog class="help" aria-label="How it works" on.close={@is_open = false}>
      <h2>"How it works"</h2>
      <p>
        "Draw the area that your service takes orders from. A home that looks close can be a long "
        "ride away, so each one is timed along the streets from the quickest kitchen."
      </p>
      <p>
        "Riders do {speed_on(:avenue)} on the yellow avenues, {speed_on(:bridge)} on bridges and "
        "{speed_on(:lane)} elsewhere. They obey the one-way arrows. A home that they can’t reach "
        "always counts as slow."
      </p>
      <p>
        "To leave out a slow pocket deep inside the zone, click an included home and press Cut out "
        "here. A zone can have five cut-outs, each inside the boundary and clear of the others. Homes "
        "in one are excluded, but riders still pass through. In the exported polygon each becomes a "
        "hole, if the corner limit leaves enough corners for it."
      </p>
      <p>
        "If your ordering system takes only four or five decimal places, choose that in the Export tab. "
        "Each corner is rounded, which can move a few more homes to the other side, and they’re listed "
        "too. Where that would put an edge on a home or on another edge, a corner goes a step or two "
        "aside."
      </p>
      <ul>
        <li>"Drag a handle, or choose it and use the arrow keys. Shift takes longer steps."</li>
        <li>"Pull a + to add a handle. Double-click a handle, or press Delete, to remove it."</li>
        <li>
          "A cut-out’s small handles work the same way. The Zone tab lists and removes cut-outs."
        </li>
        <li>"Drag a kitchen to move it, and click a bridge to close it."</li>
        <li>"Click a home to keep its ride in view. Scroll or pinch to zoom."</li>
      </ul>
      <shortcuts.Sheet commands={commands}/>
      <footer>
        <button class="primary" autofocus on.click={@is_open = false}>"Got it"</button>
      </footer>
    </dialog.Dialog>
  }
}
