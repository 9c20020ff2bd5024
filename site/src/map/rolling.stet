// A nudge takes effect at once, but the train and its gear are drawn rolling on. Every tooth looks
// like the next, so a gear that jumped to its place wouldn't seem to have turned.
import ../rules/atlas { Line }

// The tiles by which each train is still drawn behind.
pub var lags = [0.0; 4]

pub fn roll_on(line: Line) { @lags[Int(line)] += 1.0 }

// After a jump in time, the nudge may never have been made.
pub fn stop() { @lags = [0.0; 4] }

task catch_up {
  run while @lags.any(lag => lag > 0.0)

  var last_frame = await Window.next_frame()
  loop {
    frame = await Window.next_frame()
    for edit lag in @lags { lag = max(lag - tiles_a_ms(lag) * (frame - last_frame), 0.0) }
    last_frame = frame
  }
}

// A train slows as it catches up, and takes about 400 ms over one tile.
fn tiles_a_ms(lag: F64) -> F64 { (lag + 0.25) / 250.0 }
