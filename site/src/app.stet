import widgets/dialog
import widgets/tooltips
import ./desk/card { Card }
import ./desk/desk { Desk }
import ./help { Help }
import ./map/map { CityMap }
import ./mosaic { Figures, Mosaic }
import ./notices { Notices }
import ./rules/clockwork { Clockwork }
import ./rules/run { Run }
import ./rules/snapshot { Snapshot }
import ./rules/wall { Wall }
import ./running
import ./saving
import ./transport { Transport, WaysBack }

// No handler can change the city or move it on, and leave the followed tin's promise stale.
claim never uses Run.press except [running.press]
claim never uses Run.advance except [running.tick]
claim never uses Run.jump except [running.jump]
claim never uses Snapshot.take_step except [Run.press, Run.advance, Run.jump, Run.reopen]
claim never uses Clockwork.apply except [Snapshot.take_step]
claim never uses Clockwork.advance except [Snapshot.take_step, Snapshot.opening]

// Nothing but a tick sets a tile.
claim never uses Wall.set_tiles except [Clockwork.advance]

// Nothing else writes to the browser's storage, so nothing goes round the rules for saving.
claim never uses Storage.set except [saving.save_run, saving.clear]

// Only Keep this wall and Start again let a tab overwrite what was pressed in another.
claim never uses saving.keep_this_wall except [
  running.start_again,
  notices.say_there_is_a_newer_wall,
]

claim never uses saving.clear except [running.start_again]

view Page() {
  <main class="clockwork light" on.keydown={help.hear_key(event)}>
    <div class="first-screen">
      <header class="masthead">
        <h1>"The Lunch Tin Clockwork"</h1>
        <p>
          "Mumbai’s dabbawalas take fifty lunches to work, and bring every tin home again. "
          "Touch one to follow it."
        </p>
      </header>
      <CityMap/>
    </div>
    <Card/>
    <section class="wall dark" aria-label="Time, and the wall of arrivals">
      <header><Transport/><WaysBack/><Figures/></header>
      <Mosaic/>
    </section>
    <Desk/>
    <Help/>
    <dialog.ConfirmDialog/>
    <Notices/>
    <tooltips.Tooltips/>
  </main>
}
