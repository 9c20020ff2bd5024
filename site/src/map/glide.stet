// A change takes effect at once, but the drawing glides to it: a new tile grows, and a bridge
// slides.
import ../rules/atlas { Handover, Landing, Line }
import ../rules/railway { Railway }
import ../running
import ./point { mix }

const glide_ms = 400.0

data Shape { lengths: List<F64>, near_bearings: List<F64>, far_bearings: List<F64> }

live target = shape_of(running.now.railway)
var drawn = shape_of(running.now.railway)

fn shape_of(tracks: Railway) -> Shape {
  Shape {
    lengths: Line.all.map(line => F64(tracks.track(line).length)),
    near_bearings: Handover.all.map(handover => F64(tracks.bridge(handover).near)),
    far_bearings: Handover.all.map(handover => F64(tracks.bridge(handover).far)),
  }
}

task catch_up {
  restart on @target

  from = @drawn
  start = await Window.next_frame()
  while @drawn != @target {
    left = 1.0 - (await Window.next_frame() - start) / glide_ms
    @drawn = if left <= 0.0 { @target } else { between(from, @target, 1.0 - left * left) }
  }
}

fn between(from: Shape, to: Shape, part: F64) -> Shape {
  Shape {
    lengths: mix_each(from.lengths, to.lengths, part),
    near_bearings: mix_each(from.near_bearings, to.near_bearings, part),
    far_bearings: mix_each(from.far_bearings, to.far_bearings, part),
  }
}

fn mix_each(from: [F64], to: [F64], part: F64) -> List<F64> {
  List.filled_by(to.size, index => mix(from[index], to[index], part))
}

pub fn length(line: Line) -> F64 { @drawn.lengths[Int(line)] }

pub fn bearing(landing: Landing) -> F64 {
  :handover(handover) = landing.station else return F64(running.now.railway.bearing(landing))
  if landing.end == :near {
    @drawn.near_bearings[Int(handover)]
  } else {
    @drawn.far_bearings[Int(handover)]
  }
}
