import ./city { City }
import ./forecast
import ./samples { run_on }

test "a cycle is the first time that both trains are back" (tracks: Railway, handover: Handover) {
  var later = tracks
  for tick in 1..=cycle(tracks, handover) {
    later = later.next()
    is_back = [handover.near, handover.far].all(line => later.track(line) == tracks.track(line))
    expect is_back == (tick == cycle(tracks, handover))
  }
}

test "a tin with a free carrier makes the connection that's shown" {
  var start = City()
  for _ in 0..each(0..=6) { start.apply(:add_tile(:island)) }
  start.apply(:move_handover(:west, each(atlas.Site.north, :centre, :south)))

  // A lone carrier could still be on the far side, with an earlier tin.
  for _ in 0..3 { start.apply(:lend(:handover(:west))) }
  from = Landing { station: :handover(:west), end: :near }
  states = forecast.predict(start, 0).states
  alights = states.find_where(tin => tin.place == :queued(from)) else panic("it never alights")
  boards = states.find_where(tin => tin.place == :riding(:island)) else panic("it never boards")
  expect states[alights + 1].place is :carried(_, _)
  expect connections(run_on(start, alights).railway, from, 1) == [boards - alights]
  expect connections(run_on(start, alights - 9).railway, from, 2)[1] == boards - alights
}
