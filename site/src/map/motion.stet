// The picture between two ticks. Trains move in the first part of a tick, and tins hop in the rest.
import ../rules/atlas { Line }
import ../running
import ./layout

const train_share = 0.6

pub live train_progress = ease(running.phase / train_share)

// The bearing of each loop's train.
pub live trains = Line.all.map(line => {
  track = running.now.railway.track(line)
  (F64(track.train) + 0.5 + @train_progress) * layout.pitch(line, F64(track.length))
})

fn ease(part: F64) -> F64 {
  bounded = part.clamp(0.0, 1.0)
  bounded * bounded * (3.0 - 2.0 * bounded)
}
