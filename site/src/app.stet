import ./map/map { CityMap }
import ./transport { Transport }

view Page() {
  <main class="clockwork light">
    <header class="masthead">
      <h1>"The Lunch Tin Clockwork"</h1>
      <p>"Mumbai’s dabbawalas take fifty lunches to work, and bring every tin home again."</p>
    </header>
    <CityMap/>
    <Transport/>
  </main>
}
