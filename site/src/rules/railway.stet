// The four loops of track, their trains, and where the handovers stand.
import ./atlas { Bearing, Bridge, End, Handover, Landing, Line, Site, Station, Walk, stations }

pub const fewest_tiles = 6
pub const most_tiles = 18
const walk_to_a_door = 2

pub type Length = Int where fewest_tiles <= it <= most_tiles

// Tiles are numbered from north, in the direction that the train runs.
pub data Track { length: Length, train: Int } where 0 <= train < length

pub fn Track.next(self) -> Track {
  claim result.length == @length and result.train == (@train + 1) % @length

  Track { length: @length, train: if @train + 1 == @length { 0 } else { @train + 1 } }
}

pub data Railway { tracks: [Track; 4], sites: [Site; 3] }

pub fn Railway.track(self, line: Line) -> Track { @tracks[Int(line)] }

pub fn Railway.site(self, handover: Handover) -> Site { @sites[Int(handover)] }

pub fn Railway.bridge(self, handover: Handover) -> Bridge {
  atlas.bridge(handover, @site(handover))
}

pub fn Railway.next(self) -> Railway {
  claim result.sites == @sites

  // Every train advances one tile a tick.
  claim every line: Line {
    result.track(line).length == @track(line).length
      and result.track(line).train == (@track(line).train + 1) % @track(line).length
  }

  Railway {
    tracks: [@tracks[0].next(), @tracks[1].next(), @tracks[2].next(), @tracks[3].next()],
    sites: @sites,
  }
}

// Tiles are laid and lifted at the end of the lap. The rest are cut to fit, so a platform may end
// up beside the next tile or the one before.
pub fn Railway.lay_tile(edit self, line: Line) {
  claim @track(line).length == old @track(line).length + 1
  claim every other: Line { other == line or @track(other) == old @track(other) }

  @tracks[Int(line)].length += 1
}

// The train backs up if its own tile is lifted, or if it would otherwise miss its next stop.
pub fn Railway.lift_tile(edit self, line: Line) {
  claim @track(line).length == old @track(line).length - 1
  claim every other: Line { other == line or @track(other) == old @track(other) }

  (length, train) = (@track(line).length - 1, @track(line).train)
  is_backing_up = train == length or stations.any(station => @slides_under_train(line, station))
  behind = if train == 0 { length - 1 } else { train - 1 }
  @tracks[Int(line)] = Track { length, train: if is_backing_up { behind } else { train } }
}

// Whether lifting a tile brings a station from the tile ahead of the train to the one it's leaving.
fn Railway.slides_under_train(self, line: Line, station: Station) -> Bool {
  Track { length, train } = @track(line)
  End.all.any(end => {
    stop = Landing { station, end }
    stop.line() == line and @tile(stop) == train + 1 and @tile_among(length - 1, stop) == train
  })
}

// The train moves on a tile between two ticks, and so makes no call there.
pub fn Railway.nudge(edit self, line: Line) { @tracks[Int(line)] = @track(line).next() }

// A station on the tile ahead of a train, which a nudge would make it miss.
pub fn Railway.stop_ahead(self, line: Line) -> Station? {
  claim (result is none)
    == every stop: Landing { stop.line() != line or ticks_to_train(self, stop) > 1 }

  @stop_on(line, @track(line).next().train)
}

// If it has, no wait will let its train be nudged.
pub fn Railway.has_stop_on_every_tile(self, line: Line) -> Bool {
  claim result == every tile in 0..@track(line).length {
    any stop: Landing { stop.line() == line and @tile(stop) == tile }
  }

  every tile in 0..@track(line).length { @stop_on(line, tile) is not none }
}

fn Railway.stop_on(self, line: Line, tile: Int) -> Station? {
  stations.first_where(station => End.all.any(end => {
    stop = Landing { station, end }
    stop.line() == line and @tile(stop) == tile
  }))
}

pub fn Railway.move_handover(edit self, handover: Handover, site: Site) {
  @sites[Int(handover)] = site
}

pub fn Railway.bearing(self, landing: Landing) -> Bearing {
  match landing.station {
    :kitchen(kitchen) => kitchen.bearing
    :office(office) => office.bearing
    :handover(handover) if landing.end == :near => @bridge(handover).near
    :handover(handover) => @bridge(handover).far
  }
}

// The tile that lies alongside a platform.
pub fn Railway.tile(self, landing: Landing) -> Int {
  claim 0 <= result < @track(landing.line()).length

  @tile_among(@track(landing.line()).length, landing)
}

fn Railway.tile_among(self, length: Length, landing: Landing) -> Int {
  degrees = if landing.line().is_clockwise { @bearing(landing) } else { 359 - @bearing(landing) }
  degrees * length / 360
}

// Whether the platform lies within the arc of the tile that the train is on. It's worked out
// without `tile`, so that it can judge that.
pub spec fn Railway.is_alongside(self, platform: Landing) -> Bool {
  line = platform.line()
  Track { length, train } = @tracks[Int(line)]
  degrees = if line.is_clockwise { @bearing(platform) } else { 359 - @bearing(platform) }
  train * 360 <= degrees * length < (train + 1) * 360
}

pub fn Railway.is_train_at(self, landing: Landing) -> Bool {
  claim result == @is_alongside(landing)

  @track(landing.line()).train == @tile(landing)
}

// The ticks until the train's next call. If it's there now, that's a whole lap.
pub spec fn ticks_to_train(tracks: Railway, platform: Landing) -> Int {
  opaque

  claim 1 <= result <= most_tiles

  track = tracks.track(platform.line())
  gap = tracks.tile(platform) - track.train
  if gap > 0 { gap } else { gap + track.length }
}

pub proof fn train_comes_nearer(before: Railway, after: Railway, platform: Landing) {
  require after == before.next()
  claim after.is_alongside(platform)
    or ticks_to_train(after, platform) < ticks_to_train(before, platform)
}

pub fn Railway.walk(self, station: Station) -> Walk {
  if station is :handover(handover) { @bridge(handover).walk } else { walk_to_a_door }
}
