// How two loops mesh at a handover.
import ./atlas { Handover, Landing }
import ./railway { Railway }

// The ticks after which both trains are back where they were.
pub fn cycle(tracks: Railway, handover: Handover) -> Int {
  (near, far) = (tracks.track(handover.near).length, tracks.track(handover.far).length)
  near * far / near.gcd(far)
}

// For each of the next few trains that call at `from`, the ticks until its tins are aboard the
// other train, if a carrier is free. A tin takes a tick to pick up, then the walk, then a tick to
// load.
pub fn connections(tracks: Railway, from: Landing, count: Size) -> List<Int> {
  to = from.opposite()
  quickest = tracks.walk(from.station) + 2
  List.filled_by(count, lap => {
    call = ticks_until_train(tracks, from) + lap * tracks.track(from.line()).length
    quickest
      + (ticks_until_train(tracks, to) - call - quickest).floor_mod(tracks.track(to.line()).length)
  })
}

fn ticks_until_train(tracks: Railway, at: Landing) -> Int {
  track = tracks.track(at.line())
  (tracks.tile(at) - track.train).floor_mod(track.length)
}
