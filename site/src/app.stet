import widgets/shortcuts { Command }
import widgets/toasts
import widgets/tooltips
import ./map/map { TownMap }
import ./panel/panel { Panel }
import ./state/editing
import ./state/inspector
import ./top_bar { TopBar }

type Shortcut = undo | redo | let_go

const commands: List<Command<Shortcut>> = [
  Command { id: :undo, label: "Undo", keys: "mod+z" },
  Command { id: :redo, label: "Redo", keys: "mod+shift+z" },
  Command { id: :let_go, label: "Cancel a drag, or close a ride", keys: "escape" },
]

fn run(shortcut: Shortcut) {
  match shortcut {
    :undo => editing.undo()
    :redo => editing.redo()
    :let_go => {
      editing.let_go()
      inspector.close()
    }
  }
}

view Page() {
  var listener = shortcuts.Listener()

  <div class="app" on.keydown={if @listener.press(event, commands) is some(id) { run(id) }}>
    <TopBar/>
    <main>
      <TownMap/>
      <Panel/>
    </main>
    <toasts.ToastList/>
    <tooltips.Tooltips/>
  </div>
}
