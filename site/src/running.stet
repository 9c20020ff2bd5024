// The clockwork that the page shows, and the passing of its time.
import ./chimes
import ./following
import ./keeping
import ./map/rolling
import ./rules/city { Change, City }
import ./rules/clockwork { Clockwork }
import ./rules/run { Jump, Run, ticks_to_wind }
import ./rules/save { Speed }
import ./rules/snapshot { Note, Press, Timetable }

// While it plays, it's saved this often. Anything that's pressed is saved at once.
const ms_between_saves = 3000.0

// Trains move to their next tiles in this first part of a tick, and are halfway at its middle.
pub const train_share = 0.6

var found = keeping.find()

pub var run: Run = @found.visit?.run else Run()
pub var speed = @found.visit?.speed else Speed.slow

pub var is_playing = (@found.visit?.is_playing else true)
  and not Window.matches_media("(prefers-reduced-motion: reduce)")

// How far the picture has got from this tick to the next, from 0 to 1.
pub var phase = 0.0

// While the city is paused, the map shows the same whole tick as the clock and the buttons.
tested claim @is_playing or @phase == 0.0

// This counts jumps and fresh starts too, since each of them outdates any advice.
pub var changes_made = 0
var wind_until = 0

pub live works: Clockwork = @run.present.now.works
pub live notes: List<Note> = @run.present.now.notes
pub live now: City = @run.present.now.works.city
live is_winding = @now.tick < @wind_until

task finish_opening {
  if @found.is_unreadable { keeping.say_it_was_unreadable() }
  @found = keeping.Found {}
}

fn keep(is_pressed: Bool = true) { keeping.keep(@run, @speed, @is_playing, is_pressed) }

pub fn keep_this_wall() {
  keeping.take_over()
  keep()
}

task keep_time {
  run while @is_playing

  var last_frame = await Window.next_frame()
  var last_save = last_frame
  loop {
    frame = await Window.next_frame()

    // A hidden tab gets no frames, so a long gap counts as a short one.
    pass(min(frame - last_frame, 250.0))
    last_frame = frame
    if frame - last_save >= ms_between_saves {
      keep(is_pressed: false)
      last_save = frame
    }
  }
}

fn pass(milliseconds: F64) {
  var left = @phase * tick_ms() + milliseconds
  while left >= tick_ms() {
    left -= tick_ms()
    tick()
  }

  @phase = left / tick_ms()
}

fn tick_ms() -> F64 {
  if @is_winding { Speed.express.tick_ms } else { @speed.tick_ms }
}

fn tick() {
  claim after Run.advance(_) returned _ { following.keep_up called }

  for delivery in @run.advance() { chimes.ring(delivery.kitchen) }
  following.keep_up()
}

fn set_playing(is_on: Bool) {
  @is_playing = is_on
  if not is_on { @phase = 0.0 }
  @wind_until = 0
}

pub fn play_or_pause() {
  // Pause settles on the tick that the trains are shown nearest to.
  if @is_playing and @phase >= train_share / 2.0 { tick() }
  set_playing(not @is_playing)
  keep()
}

pub fn play_at(chosen: Speed) {
  @speed = chosen
  set_playing(true)
  keep()
}

pub fn step() {
  set_playing(false)
  tick()
  keep()
}

// Hurries through enough ticks for a pattern to show on the wall.
pub fn wind_on() {
  @is_playing = true
  @wind_until = @now.tick + ticks_to_wind
  keep()
}

pub fn try_timetable(timetable: Timetable) {
  claim after Run.press(_, _) returned true { keeping.keep(is_pressed: true) called }

  press(:timetable(timetable))
  wind_on()
}

pub fn change(wanted: Change) {
  claim after Run.press(_, _) returned true { keeping.keep(is_pressed: true) called }

  press(:change(wanted))
  keep()
}

fn press(pressed: Press) {
  claim if pressed is :change(wanted) and (old @run.present.now.works.city).allows(wanted) {
    wanted.is_made(old @run.present.now.works.city, @run.present.now.works.city)
  }

  // No promise outlives a change, of whatever kind.
  claim after Run.press(_, _) returned true { following.revise called }

  if not @run.press(pressed) { return }
  if pressed is :change(:nudge(line)) { rolling.roll_on(line) }
  @changes_made += 1
  following.revise()
}

pub fn jump(wanted: Jump) {
  // Nor does a promise outlive going back or returning.
  claim after Run.jump(_, _) returned true { following.start_over called }
  claim after Run.jump(_, _) returned true { keeping.keep(is_pressed: true) called }
  claim chimes.ring never called

  if not @run.jump(wanted) { return }
  set_playing(false)
  rolling.stop()
  @changes_made += 1
  following.start_over()
  keep()
}

pub fn start_again() {
  following.stop()
  @run = Run()
  @phase = 0.0
  rolling.stop()
  @wind_until = 0
  @changes_made += 1

  // The old save has to go, even if the browser won't take a new one.
  keeping.clear()
  keep_this_wall()
}
