import ./atlas { Site }
import ./railway { Track, fewest_tiles, most_tiles }

fn can_be_nudged_within_a_lap(take tracks: Railway, line: Line) -> Bool {
  for _ in 0..tracks.track(line).length {
    if nudge_refusal(tracks, line) is none { return true }
    tracks = tracks.next()
  }

  false
}

test "on any railway, doing as a refused nudge says leads to one that's allowed" {
  track = Track { length: each(fewest_tiles..=most_tiles), train: 0 }
  sites = [each(Site.all), each(Site.all), each(Site.all)]
  for line in Line.all {
    var tracks = Railway { tracks: [track; 4], sites }
    while nudge_refusal(tracks, line) is none { tracks = tracks.next() }
    if nudge_refusal(tracks, line)?.ends_with("Lay another tile first.") == true {
      expect not can_be_nudged_within_a_lap(tracks, line)
      tracks.lay_tile(line)
    }

    expect can_be_nudged_within_a_lap(tracks, line)
  }
}
