// Which of the side panel's tabs is open. The map draws different things for each.
import ./session

pub table Tab | label: Str {
  zone        | "Zone"
  town        | "Town"
  homes       | "Homes"
  export      | "Export"
}

pub var open = Tab.zone

pub fn show(tab: Tab) {
  session.interrupt()
  @open = tab
}
