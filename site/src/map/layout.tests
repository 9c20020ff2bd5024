// How far a bearing is past the last tooth of a gear, as a part of the way to the next.
fn past_tooth(tracks: Railway, line: Line, bearing: Int, turned: F64) -> F64 {
  length = F64(tracks.track(line).length)
  tooth = first_teeth(tracks)[Int(line)] + turned * pitch(line, length)
  ((F64(bearing) - tooth) / pitch(line, length)).floor_mod(1.0)
}

test "where two gears touch, a tooth always meets a gap" (tracks: Railway, handover: Handover) {
  contact = atlas.bridge(handover, :centre)
  for turned in [0.0, 0.3, 0.8] {
    near = past_tooth(tracks, handover.near, contact.near, turned)
    far = past_tooth(tracks, handover.far, contact.far, turned)
    expect (near - far).abs().is_near(0.5, 0.001)
  }
}

test "the tile that a train calls at is the one drawn beside the platform" (
  tracks: Railway,
  at: Landing,
) {
  span = pitch(at.line(), F64(tracks.track(at.line()).length))
  middle = ((F64(tracks.tile(at)) + 0.5) * span).floor_mod(360.0)
  expect (middle - F64(tracks.bearing(at))).abs() <= span.abs() / 2.0 + 1.0
}
