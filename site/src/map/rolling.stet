// A nudge takes effect at once, but the train and its gear are drawn rolling on. Every tooth looks
// like the next, so a gear that jumped to its place wouldn't seem to have turned.
import ../rules/atlas { Line }

const roll_ms = 400.0

// The tiles by which each train is still drawn behind.
pub var lags = [0.0; 4]

pub action roll_on(line: Line) {
  restart if running

  @lags[Int(line)] += 1.0
  from = @lags
  start = await Window.next_frame()
  var left = 1.0
  while left > 0.0 {
    left = max(1.0 - (await Window.next_frame() - start) / roll_ms, 0.0)
    for index, lag in from { @lags[index] = lag * left * left }
  }
}

// After a jump in time, the nudge may never have been made.
pub fn stop() {
  roll_on.stop()
  @lags = [0.0; 4]
}
