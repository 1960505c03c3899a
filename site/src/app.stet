import notices
import widgets/shortcuts
import widgets/toasts
import widgets/tooltips
import ./help { Help }
import ./map/map { TownMap }
import ./map/ride { RideCard }
import ./panel/panel { Panel }
import ./state/inspector
import ./top_bar { TopBar }

view Page() {
  var listener = shortcuts.Listener()

  <div
    class="app"
    on.keydown={if @listener.press(event, help.commands) is some(id) { help.run(id) }}
  >
    <TopBar/>
    <main>
      <TownMap/>
      <div class="side">
        <Panel/>
        <RideCard/>
      </div>
    </main>
    <Help/>
    <toasts.ToastList class.raised={not notices.all.is_empty() or inspector.index is not none}/>
    <tooltips.Tooltips/>
  </div>
}
