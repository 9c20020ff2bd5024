pub fn run(take city: City, ticks: Int) -> City {
  for _ in 0..ticks { city = city.next() }
  city
}

// A change, and the ticks that pass before the next.
pub data Meddling { change: Change, pause: Int where 0 <= it <= 9 }

pub fn meddled(meddlings: [Meddling]) -> City {
  var city = run(City(), 40)
  for meddling in meddlings {
    city.apply(meddling.change)
    city = run(city, meddling.pause)
  }

  city
}

// Whether every tin is delivered, and then comes home, within so many ticks.
fn does_every_tin_go_round(take city: City, ticks: Int) -> Bool {
  var delivered = Set<Int>(), returned = Set<Int>()
  for _ in 0..ticks {
    city = city.next()
    for id, tin in city.tins {
      if tin.place is :desk(_) { delivered.add(id) }
      if tin.place is :home(_) and delivered.has(id) { returned.add(id) }
    }

    if returned.size == tin_count { return true }
  }

  false
}

// The longest loops and bridges, with one carrier at each station.
pub fn slowest() -> City {
  var city = City()
  for line in Line.all {
    for _ in 0..20 { city.apply(:add_tile(line)) }
  }

  for handover in Handover.all { city.apply(:move_handover(handover, :north)) }
  for station in stations {
    for _ in 0..4 { city.apply(:recall(station)) }
  }

  city
}

test "whatever is changed, every lunch arrives and every empty gets home" (
  meddlings: List<Meddling>,
) {
  set_time_limit(120s)
  expect does_every_tin_go_round(meddled(meddlings), 600)
}

test "tins go round even on the slowest railway" {
  city = slowest()
  expect city.railway.tracks.all(track => track.length == 18) and city.spare_carriers == 11
  expect does_every_tin_go_round(city, 600)
}

test "no carrier holds more than his load" (meddlings: List<Meddling>) {
  city = meddled(meddlings)
  for tin in city.tins {
    :carried(to, _) = tin.place else continue
    expect city.tins.count(other => other.place == tin.place) <= crew.load(to.station)
  }
}

test "lending stops when a crew is full, or the spares run out" {
  var city = City()
  for _ in 0..5 { city.apply(:lend(:handover(:west))) }
  expect (city.crew(:handover(:west)).strength, city.spare_carriers) == (4, 3)
  for station in stations { city.apply(:lend(station)) }
  expect city.spare_carriers == 0 and city.crew(:kitchen(:nerul)).strength == 1
}

test "a cook packs a lunch for each carrier" {
  lent = each(0..=3)
  var city = City()
  for _ in 0..lent { city.apply(:lend(:kitchen(:juhu))) }
  expect run(city, 8).tins.count(tin => tin.trip.is_full and tin.trip.mark.kitchen == :juhu)
    == 1 + lent
}
