fn sample() -> Railway {
  eight = Track { length: 8, train: 0 }
  twelve = Track { length: 12, train: 0 }
  Railway { tracks: [eight, twelve, eight, twelve], sites: [:centre, :centre, :centre] }
}

fn calls(take railway: Railway, landing: Landing) -> List<Int> {
  var ticks = List<Int>()
  for tick in 0..30 {
    if railway.is_train_at(landing) { ticks.push(tick) }
    railway = railway.next()
  }

  ticks
}

test "a train calls once a lap, whichever way it runs" {
  expect calls(sample(), Landing { station: :office(:colaba), end: :near }) == [5, 17, 29]
  expect calls(sample(), Landing { station: :kitchen(:juhu), end: :near }) == [2, 10, 18, 26]
}

test "an extra tile makes the lap a tick longer" {
  var railway = sample()
  railway.lay_tile(:island)
  expect calls(railway, Landing { station: :office(:colaba), end: :near }) == [6, 19]
}

test "a train backs up when its tile is lifted" {
  var railway = sample()
  for _ in 0..7 { railway = railway.next() }
  railway.lift_tile(:western)
  expect railway.track(:western).train == 6
}

test "a train backs up for a stop that would slide under it, and otherwise stays on its tile" {
  // From eight tiles to seven, Powai goes from tile 1 to 0, Mankhurd from 5 to 4, and Thane from 7
  // to 6.
  var railway = sample()
  for expected in [6, 1, 2, 3, 3, 5, 5, 6] {
    var shorter = copy railway
    shorter.lift_tile(:central)
    expect shorter.track(:central).train == expected
    railway = railway.next()
  }
}

test "the stop ahead of a train is the one that it calls at on the next tick" {
  // Central runs anticlockwise, from Mulund on tile 0.
  var railway = sample()
  expected: List<Station?> = [
    :office(:powai), :handover(:middle), none, none, :handover(:east), none, :kitchen(:thane),
    :kitchen(:mulund),
  ]

  for station in expected {
    expect railway.stop_ahead(:central) == station
    railway = railway.next()
  }
}

test "moving a handover changes its tiles and its walk" {
  var railway = sample()
  near = Landing { station: :handover(:west), end: :near }
  expect (railway.tile(near), railway.tile(near.opposite()), railway.walk(near.station))
    == (4, 10, 2)
  railway.move_handover(:west, :south)
  expect (railway.tile(near), railway.tile(near.opposite()), railway.walk(near.station))
    == (3, 9, 4)
}
