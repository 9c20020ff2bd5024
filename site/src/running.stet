// The clockwork that the page shows, and the passing of its time.
import ./chimes
import ./following
import ./rules/atlas { Line }
import ./rules/city { Change, City }
import ./rules/clockwork { Clockwork }
import ./rules/wall
import ./rules/words

// The city has been at work this long when the page opens, so that the wall has stripes to show.
const opening_tick = 456

const columns_to_wind = 16

pub table Speed | title: Str | tick_ms: F64 {
  slow          | "Slow"     | 800.0
  fast          | "Fast"     | 200.0
  express       | "Express"  | 25.0
}

pub var works = opening()
pub var speed = Speed.slow
pub var is_playing = not Window.matches_media("(prefers-reduced-motion: reduce)")

// How far the picture has got from this tick to the next, from 0 to 1.
pub var phase = 0.0

// The wall is labelled with the last change that was made in each column.
pub data Note { key column: Int, text: Text }

pub var notes: List<Note> = []

pub var changes_made = 0
var wind_until = 0

pub live now: City = @works.city
live is_winding = @now.tick < @wind_until

fn opening() -> Clockwork {
  var fresh = Clockwork()
  fresh.run(opening_tick)
  fresh
}

task keep_time {
  run while @is_playing

  var last_frame = await Window.next_frame()
  loop {
    frame = await Window.next_frame()

    // A hidden tab gets no frames, so a long gap counts as a short one.
    pass(min(frame - last_frame, 250.0))
    last_frame = frame
  }
}

fn pass(milliseconds: F64) {
  var left = @phase * tick_ms() + milliseconds
  while left >= tick_ms() {
    left -= tick_ms()
    tick()
  }

  @phase = left / tick_ms()
}

fn tick_ms() -> F64 {
  if @is_winding { Speed.express.tick_ms } else { @speed.tick_ms }
}

fn tick() {
  claim after Clockwork.advance(_) returned _ { following.keep_up called }

  for delivery in @works.advance() { chimes.ring(delivery.kitchen) }
  following.keep_up()
}

fn set_playing(is_on: Bool) {
  @is_playing = is_on
  @wind_until = 0
}

pub fn play_or_pause() { set_playing(not @is_playing) }

pub fn play_at(chosen: Speed) {
  @speed = chosen
  set_playing(true)
}

pub fn step() {
  set_playing(false)
  @phase = 0.0
  tick()
}

// Hurries through enough ticks for a pattern to show on the wall.
pub fn wind_on() {
  @is_playing = true
  @wind_until = @now.tick + columns_to_wind * wall.rows
}

pub fn try_lengths(lengths: [Int]) {
  for line in Line.all {
    extra = lengths[Int(line)] - @now.railway.track(line).length
    for _ in 0..extra.abs() {
      change(if extra > 0 { :add_tile(line) } else { :remove_tile(line) })
    }
  }

  wind_on()
}

pub fn change(wanted: Change) {
  claim if old @works.city.allows(wanted) { wanted.is_made(old @works.city, @works.city) }

  // No promise outlives a change, of whatever kind.
  claim after Clockwork.apply(_, _) returned _ { following.revise called }

  if not @now.allows(wanted) { return }
  @works.apply(wanted)
  @changes_made += 1
  following.revise()
  column = wall.column(@now.tick)
  @notes.retain(note => column - wall.kept_columns < note.column < column)
  @notes.push(Note { column, text: words.outcome(@now, wanted) })
}

pub fn start_again() {
  following.stop()
  @works = opening()
  @notes = []
  @phase = 0.0
  @wind_until = 0
  @changes_made += 1
}
