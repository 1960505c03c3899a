// The kitchens, the bridges and the earlier plans, as lists.
import icons { Icon }
import ../rules/plan { kitchen_letter, most_kitchens }
import ../state/commands
import ../state/session
import ./earlier_plans { EarlierPlans }

pub view TownSettings() {
  <Kitchens/>
  <Bridges/>
  <EarlierPlans/>
}

view Kitchens() {
  <section class="stack">
    <div class="heading">
      <h2>"Kitchens"</h2>
      <button
        class="small"
        disabled={session.kitchens.size == most_kitchens}
        on.click={commands.add_kitchen()}
      >
        <Icon name={icons.plus}/>"Add a kitchen"
      </button>
    </div>
    <p class="note">"Drag one to any junction. Each order leaves from whichever is quickest."</p>
    <ul class="rows kitchens" tabindex="-1">
      for index, place in session.kitchens key index {
        <li>
          <span class="letter">{kitchen_letter(index)}</span>
          <span class="grow">{session.town.junction_name(place)}</span>
          <button
            class="ghost icon small"
            aria-label="Remove kitchen {kitchen_letter(index)}"
            disabled={session.kitchens.size == 1}
            on.click={commands.remove_kitchen(index)}
          >
            <Icon name={icons.trash_2}/>
          </button>
        </li>
      }
    </ul>
  </section>
}

view Bridges() {
  <section class="stack">
    <div class="heading"><h2>"Bridges"</h2></div>
    <p class="note">"Close one to see whether the zone would survive roadworks."</p>
    <ul class="rows bridges">
      for bridge in session.town.bridges() key bridge.name {
        is_open = bridge.is_open(session.closed_bridges)
        <li>
          <span class="grow">
            {bridge.name}
            if bridge.is_one_way { <small class="muted">" one-way"</small> }
          </span>
          <small class="muted">
            if is_open { "Open" } else { "Closed" }
          </small>
          <input
            type="checkbox"
            role="switch"
            aria-label="{bridge.name} is open"
            checked={is_open}
            on.change={commands.toggle_bridge(bridge.name)}
          />
        </li>
      }
    </ul>
  </section>
}
