// The changes that can still be undone, newest first.
import ../rules/run
import ../rules/words
import ../rules/timeline { Entry }
import ../running

pub view Changes() {
  live entries = running.run.entries().reversed()

  if @entries.is_empty() {
    <p>"There are no changes to undo. Lay a tile, move a handover or lend a carrier."</p>
  } else {
    <p>"Press a change to go back to just before it."</p>
  }
  <ol class="changes" aria-label="Your changes, newest first" tabindex="-1">
    for entry in @entries row_height 44 {
      <li>
        <button class="plain" on.click={running.jump(:before(entry.id))}>
          <b>"Tick {entry.id.tick}"</b>" "<span>{describe(entry)}</span>
        </button>
      </li>
    }
  </ol>
  <small>"You can go back as far as tick {run.earliest_tick(running.run.furthest)}."</small>
}

fn describe(entry: Entry) -> Text {
  match entry.press {
    :change(change) => words.deed(entry.tracks, change)
    :timetable(timetable) =>
      "Tried {timetable.title}, with {words.lengths(timetable.lengths)} tiles"
  }
}
