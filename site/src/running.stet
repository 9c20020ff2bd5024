// The clockwork that the page shows, and the passing of its time.
import ./chimes
import ./following
import ./map/rolling
import ./notices
import ./rules/city { Change, City }
import ./rules/clockwork { Clockwork }
import ./rules/run { Jump, Run, ticks_to_wind }
import ./rules/snapshot { Pin, Press }
import ./rules/speed { Speed }
import ./rules/timetable { Timetable }
import ./saving

// While it plays, the run is saved this often. Each press that this file answers asks for a save at
// once too, and saving.stet says when one isn't made.
const ms_between_saves = 3000.0

// Trains move to their next tiles in this first part of a tick, and are halfway at its middle.
pub const train_share = 0.6

// The save is read just once, for the first values of the next three vars.
var found = saving.find()

pub var run: Run = @found.visit?.run else Run()
pub var speed = @found.visit?.speed else Speed.slow

pub var is_playing = (@found.visit?.is_playing else true)
  and not Window.matches_media("(prefers-reduced-motion: reduce)")

// How far the picture has got from this tick to the next, from 0 to 1.
pub var phase = 0.0

// While the city is paused, the map shows the same whole tick as the clock and the buttons.
tested claim @is_playing or @phase == 0.0

// How often the city has been altered by anything but a tick: a change, a jump or a fresh start.
// Each of those outdates any advice.
pub var interventions = 0
var wind_until = 0

pub live works: Clockwork = @run.present.now.works
pub live pins: List<Pin> = @run.present.now.pins
pub live now: City = @run.present.now.works.city
live is_winding = @now.tick < @wind_until

task finish_opening {
  if @found.is_unreadable { notices.say_save_was_unreadable() }

  // Otherwise the run that the page opened on would stay in memory, with all of its snapshots.
  @found = saving.Found {}
}

task run_clock {
  run while @is_playing

  var last_frame = await Window.next_frame()
  var last_save = last_frame
  loop {
    frame = await Window.next_frame()

    // A hidden tab gets no frames, so a long gap counts as a short one.
    pass(min(frame - last_frame, 250.0))
    last_frame = frame
    if frame - last_save >= ms_between_saves {
      saving.save_run()
      last_save = frame
    }
  }
}

fn pass(milliseconds: F64) {
  var left = @phase * tick_ms() + milliseconds
  while left >= tick_ms() {
    left -= tick_ms()
    tick()
  }

  @phase = left / tick_ms()
}

fn tick_ms() -> F64 {
  if @is_winding { Speed.express.tick_ms } else { @speed.tick_ms }
}

fn tick() {
  claim after Run.advance(_) returned _ { following.renew_once_home called }

  for delivery in @run.advance() { chimes.ring(delivery.kitchen) }
  following.renew_once_home()
}

fn set_playing(is_on: Bool) {
  @is_playing = is_on
  if not is_on { @phase = 0.0 }
  @wind_until = 0
}

pub fn play_or_pause() {
  // Pause settles on the tick that the trains are shown nearest to.
  if @is_playing and @phase >= train_share / 2.0 { tick() }
  set_playing(not @is_playing)
  saving.save_press()
}

pub fn play_at(chosen: Speed) {
  @speed = chosen
  set_playing(true)
  saving.save_press()
}

pub fn step() {
  set_playing(false)
  tick()
  saving.save_press()
}

// Hurries through enough ticks for a pattern to show on the wall.
fn start_winding() {
  @is_playing = true
  @wind_until = @now.tick + ticks_to_wind
}

pub fn wind_on() {
  start_winding()
  saving.save_press()
}

pub fn try_timetable(timetable: Timetable) {
  claim after Run.press(_, _) returned true { saving.save_press called }

  press(:timetable(timetable))
  start_winding()
  saving.save_press()
}

pub fn change(wanted: Change) {
  claim after Run.press(_, _) returned true { saving.save_press called }

  press(:change(wanted))
  saving.save_press()
}

fn press(pressed: Press) {
  claim if pressed is :change(wanted) and (old @run.present.now.works.city).allows(wanted) {
    wanted.is_made(old @run.present.now.works.city, @run.present.now.works.city)
  }

  // No promise outlives a change, of whatever kind.
  claim after Run.press(_, _) returned true { following.revise called }

  if not @run.press(pressed) { return }
  if pressed is :change(:nudge(line)) { rolling.roll_on(line) }
  @interventions += 1
  following.revise()
}

pub fn jump(wanted: Jump) {
  // Nor does a promise outlive going back or returning.
  claim after Run.jump(_, _) returned true { following.start_over called }
  claim after Run.jump(_, _) returned true { saving.save_press called }
  claim chimes.ring never called

  if not @run.jump(wanted) { return }
  set_playing(false)
  rolling.stop()
  @interventions += 1
  following.start_over()
  saving.save_press()
}

pub fn start_again() {
  following.stop()
  @run = Run()
  @phase = 0.0
  rolling.stop()
  @wind_until = 0
  @interventions += 1

  // The old save has to go, even if the browser won't take a new one.
  saving.clear()
  saving.keep_this_wall()
}
