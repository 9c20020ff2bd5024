// The clockwork that the page shows, and the passing of its time.
import ./rules/city { Change, City }
import ./rules/clockwork { Clockwork }
import ./rules/wall
import ./rules/words

// The city has been at work this long when the page opens, so that the wall has stripes to show.
pub const opening_tick = 456

pub table Speed | title: Str | tick_ms: F64 {
  slow          | "Slow"     | 800.0
  fast          | "Fast"     | 200.0
  express       | "Express"  | 25.0
}

pub var works = opening()
pub var speed = Speed.slow
pub var is_playing = not Window.matches_media("(prefers-reduced-motion: reduce)")

// How far the picture has got from this tick to the next, from 0 to 1.
pub var phase = 0.0

// The wall is labelled with the last change that was made in each column.
pub data Note { key column: Int, text: Text }

pub var notes: List<Note> = []

pub live now: City = @works.city

fn opening() -> Clockwork {
  var fresh = Clockwork()
  fresh.run(opening_tick)
  fresh
}

task keep_time {
  run while @is_playing

  var last_frame = await Window.next_frame()
  loop {
    frame = await Window.next_frame()

    // A hidden tab gets no frames, so a long gap counts as a short one.
    @phase += min(frame - last_frame, 250.0) / @speed.tick_ms
    last_frame = frame
    while @phase >= 1.0 {
      @phase -= 1.0
      tick()
    }
  }
}

fn tick() { _ = @works.advance() }

pub fn play_or_pause() { @is_playing = not @is_playing }

pub fn play_at(chosen: Speed) {
  @speed = chosen
  @is_playing = true
}

pub fn step() {
  @is_playing = false
  @phase = 0.0
  tick()
}

pub fn change(wanted: Change) {
  if not @now.allows(wanted) { return }
  @works.apply(wanted)
  column = wall.column(@now.tick)
  @notes.retain(note => column - wall.kept_columns < note.column < column)
  @notes.push(Note { column, text: words.outcome(@now, wanted) })
}
