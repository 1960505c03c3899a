import ./map/map { TownMap }
import ./state/session

view Page() {
  <div class="app">
    <header>
      <h1>"Delivery Zone Outline"</h1>
      <p class="town-name">{session.town.name}</p>
    </header>
    <main>
      <TownMap/>
      <aside></aside>
    </main>
  </div>
}
