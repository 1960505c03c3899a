// Which of the side panel's tabs is open. The map draws different things for each.

pub table Tab | label: Str {
  zone        | "Zone"
  town        | "Town"
  homes       | "Homes"
}

pub var open = Tab.zone

pub fn show(tab: Tab) { @open = tab }
