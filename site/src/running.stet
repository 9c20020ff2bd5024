// The clockwork that the page shows, and the passing of its time.
import ./chimes
import ./following
import ./rules/city { Change, City }
import ./rules/clockwork { Clockwork }
import ./rules/snapshot { Note, Press, Snapshot, Timetable }
import ./rules/wall

const columns_to_wind = 16

pub table Speed | title: Str | tick_ms: F64 {
  slow          | "Slow"     | 800.0
  fast          | "Fast"     | 200.0
  express       | "Express"  | 25.0
}

var state = Snapshot.opening()
pub var speed = Speed.slow
pub var is_playing = not Window.matches_media("(prefers-reduced-motion: reduce)")

// How far the picture has got from this tick to the next, from 0 to 1.
pub var phase = 0.0

pub var changes_made = 0
var wind_until = 0

pub live works: Clockwork = @state.works
pub live notes: List<Note> = @state.notes
pub live now: City = @state.works.city
live is_winding = @now.tick < @wind_until

task keep_time {
  run while @is_playing

  var last_frame = await Window.next_frame()
  loop {
    frame = await Window.next_frame()

    // A hidden tab gets no frames, so a long gap counts as a short one.
    pass(min(frame - last_frame, 250.0))
    last_frame = frame
  }
}

fn pass(milliseconds: F64) {
  var left = @phase * tick_ms() + milliseconds
  while left >= tick_ms() {
    left -= tick_ms()
    tick()
  }

  @phase = left / tick_ms()
}

fn tick_ms() -> F64 {
  if @is_winding { Speed.express.tick_ms } else { @speed.tick_ms }
}

fn tick() {
  claim after Snapshot.take_step(_, _) returned _ { following.keep_up called }

  for delivery in @state.take_step(:tick) { chimes.ring(delivery.kitchen) }
  following.keep_up()
}

fn set_playing(is_on: Bool) {
  @is_playing = is_on
  @wind_until = 0
}

pub fn play_or_pause() { set_playing(not @is_playing) }

pub fn play_at(chosen: Speed) {
  @speed = chosen
  set_playing(true)
}

pub fn step() {
  set_playing(false)
  @phase = 0.0
  tick()
}

// Hurries through enough ticks for a pattern to show on the wall.
pub fn wind_on() {
  @is_playing = true
  @wind_until = @now.tick + columns_to_wind * wall.rows
}

pub fn try_timetable(timetable: Timetable) {
  press(:timetable(timetable))
  wind_on()
}

pub fn change(wanted: Change) { press(:change(wanted)) }

fn press(pressed: Press) {
  claim if pressed is :change(wanted) and (old @state.works.city).allows(wanted) {
    wanted.is_made(old @state.works.city, @state.works.city)
  }

  // No promise outlives a change, of whatever kind.
  claim after Snapshot.take_step(_, _) returned _ { following.revise called }

  if not pressed.would_change(@now) { return }
  _ = @state.take_step(:press(pressed))
  @changes_made += 1
  following.revise()
}

pub fn start_again() {
  following.stop()
  @state = Snapshot.opening()
  @phase = 0.0
  @wind_until = 0
  @changes_made += 1
}
