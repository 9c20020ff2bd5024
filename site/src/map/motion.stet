// The picture between two ticks. Trains move in the first part of a tick, and tins hop in the rest.
import math { tau }
import ../rules/atlas { Landing, Line, Station, stations }
import ../rules/city { City }
import ../rules/route { Slot }
import ../running { train_share }
import ./glide
import ./layout
import ./point { Point, mix }
import ./rolling
import ./spots { Spot }

live train_progress = ease(running.phase / train_share)
live hop_progress = ease((running.phase - train_share) / (1.0 - train_share))
pub live stride = (running.phase * tau * 2.0).sin() * 3.5

live upcoming = running.now.next()
live spots_now = spots.spots(running.now)
live spots_next = spots.spots(@upcoming)

// How far a train is drawn from the first tile of its lap.
pub fn tiles_along(line: Line) -> F64 {
  F64(running.now.railway.track(line).train) + @train_progress - rolling.lags[Int(line)]
}

// The bearing of each loop's train.
pub live trains =
  Line.all.map(line => (tiles_along(line) + 0.5) * layout.pitch(line, glide.length(line)))

pub live walkways = stations.map(station => {
  near = Landing { station, end: :near }
  layout.walkway(station, glide.bearing(near), glide.bearing(near.opposite()))
})

pub live tins = List.filled_by(@spots_now.size, id => {
  locate(@spots_now[id]).mixed(locate(@spots_next[id]), @hop_progress)
})

pub fn train_length(line: Line) -> F64 {
  mix(loaded_length(running.now, line), loaded_length(@upcoming, line), @hop_progress)
}

fn loaded_length(moment: City, line: Line) -> F64 {
  F64(spots.seat_rows(moment.tins.count(tin => tin.place == :riding(line)))) * layout.tin_size
}

pub fn carrier_point(station: Station, slot: Slot) -> Point {
  carrier = running.now.crews[station.index()].carriers[slot]
  elapsed = F64(running.now.tick - carrier.set_off) + running.phase
  done = if carrier.due <= running.now.tick {
    1.0
  } else {
    elapsed / F64(carrier.due - carrier.set_off)
  }

  @walkways[station.index()].lane(slot, if carrier.end == :far { done } else { 1.0 - done })
}

fn locate(spot: Spot) -> Point {
  match spot {
    :shelf(station, number) =>
      layout.shelf(station, glide.bearing(Landing { station, end: :near }), number)
    :pile(landing, is_for_train, rank) =>
      layout.pile(landing.line(), glide.bearing(landing), is_for_train, rank)
    :head(station, slot, rank, count) => layout.headload(carrier_point(station, slot), rank, count)
    :seat(line, rank, count) => layout.seat(line, @trains[Int(line)], rank, count)
  }
}

fn ease(part: F64) -> F64 {
  bounded = part.clamp(0.0, 1.0)
  bounded * bounded * (3.0 - 2.0 * bounded)
}
