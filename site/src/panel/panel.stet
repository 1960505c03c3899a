// The panel beside the map.
import widgets/tabs
import ../state/panel_tab { Tab }
import ../state/selection
import ./cut_outs { CutOuts }
import ./export { Export }
import ./home_list { HomeList }
import ./promise { Promise }
import ./scoreboard { Scoreboard }
import ./suggestions { Suggestions }
import ./town_settings { TownSettings }

pub view Panel() {
  <aside on.focusin={selection.choose(none)}>
    <Scoreboard/>
    <tabs.Tabs
      id="tools"
      aria-label="Tools"
      items={Tab.all}
      selected={panel_tab.open}
      on.select={panel_tab.show(value)}
    >
      view label(tab) { {tab.label} }
    </tabs.Tabs>
    <tabs.Panel id="tools" class="tools">
      match panel_tab.open {
        :zone => {
          <Promise/>
          <Suggestions/>
          <CutOuts/>
        }
        :town => <TownSettings/>
        :homes => <HomeList/>
        :export => <Export/>
      }
    </tabs.Panel>
  </aside>
}
