import ./samples { Meddling, Setup, meddled, run_on, slowest }

// Whether every tin is delivered, and then comes home, within so many ticks.
fn does_every_tin_go_round(take city: City, ticks: Int) -> Bool {
  var delivered = Set<Int>(), returned = Set<Int>()
  for _ in 0..ticks {
    city = city.next()
    for id, tin in city.tins {
      if tin.place is :desk(_) { delivered.add(id) }
      if tin.place is :home(_) and delivered.has(id) { returned.add(id) }
    }

    if returned.size == tin_count { return true }
  }

  false
}

test "whatever is changed, every lunch arrives and every empty gets home" (
  meddlings: List<Meddling>,
) {
  set_time_limit(120s)
  expect does_every_tin_go_round(meddled(meddlings), 600)
}

test "tins go round even on the slowest railway" {
  city = slowest(each(Site.north, :centre, :south))
  expect city.railway.tracks.all(track => track.length == 18) and city.spare_carriers == 11
  expect does_every_tin_go_round(city, 600)
}

fn set_up(take city: City, setup: Setup) -> City {
  for change in setup.changes(city) { city.apply(change) }
  city
}

test "tins go round within 600 ticks on any railway" (setup: Setup) {
  set_time_limit(120s)
  expect does_every_tin_go_round(set_up(run_on(City(), 40), setup), 600)
}

test "in a rush, carriers fill their crates but no more, and count what they take" {
  var city = slowest(:south), fullest = 0
  for _ in 0..3 {
    for kitchen in [atlas.Kitchen.mulund, :thane, :vashi] { city.apply(:lend(:kitchen(kitchen))) }
  }

  for _ in 0..300 {
    before = city
    city = city.next()
    for station in stations {
      loads = city.tins.filter(tin => tin.place is :carried(to, _) and to.station == station)
      expect city.crew(station).tins_carried - before.crew(station).tins_carried
        == loads.count(tin => tin.since == city.tick)
      for tin in loads {
        held = loads.count(other => other.place == tin.place)
        expect held <= if station is :handover(_) { 4 } else { 1 }
        fullest = max(fullest, held)
      }
    }
  }

  expect fullest == 4
}

test "a lunch that's a tick from its stop still gets off there when a tile is lifted" {
  jyoti = 8
  off_the_train = route.Place.queued(Landing { station: :office(:nariman_point), end: :near })
  var city = run_on(City(), 457)
  expect city.tins[jyoti].place == :riding(:island)
  expect city.next().tins[jyoti].place == off_the_train
  city.apply(:remove_tile(:island))
  expect city.next().tins[jyoti].place == off_the_train
}

test "a train isn't nudged past a lunch's stop, but can be once it has called there" {
  jyoti = 8
  var city = run_on(City(), 457)
  before = copy city
  city.apply(:nudge(:island))
  expect city == before and city.tins[jyoti].place == :riding(:island)
  city = city.next()
  expect city.tins[jyoti].place == :queued(Landing { station: :office(:nariman_point), end: :near })
  city.apply(:nudge(:island))
  expect city.railway.track(:island).train == 8
}

// The stations that a train calls at, up to its twelfth call.
fn calls(take city: City, line: Line, nudges_a_tick: Int) -> List<Station> {
  var called = List<Station>()
  while called.size < 12 {
    for _ in 0..nudges_a_tick { city.apply(:nudge(line)) }
    city = city.next()
    called.append(stations.filter(station => End.all.any(end => {
      stop = Landing { station, end }
      stop.line() == line and city.railway.is_train_at(stop)
    })))
  }

  called
}

test "however often it's nudged, a train makes the same calls in the same order" (
  setup: Setup,
  line: Line,
) {
  set_time_limit(120s)
  city = set_up(run_on(City(), 40), setup)
  expect calls(city, line, each(1, 20)) == calls(city, line, 0)
}

test "a loop with a stop on every tile can't be nudged until it's longer" {
  var city = City()
  for _ in 0..6 { city.apply(:remove_tile(:island)) }
  expect every ticks in 0..6 { not run_on(city, ticks).allows(:nudge(:island)) }
  city.apply(:add_tile(:island))
  expect any ticks in 0..7 { run_on(city, ticks).allows(:nudge(:island)) }
}

// This is why a tin is only sure to get home once the changes stop.
test "lifting the tile under a train at every tick holds it back, until that stops" {
  var city = run_on(City(), 102)  // The Island train is on its last tile.
  riders = city.tins.filter(tin => tin.place == :riding(:island))
  for _ in 0..100 {
    city.apply(:remove_tile(:island))
    city.apply(:add_tile(:island))
    city = city.next()
  }

  expect not riders.is_empty() and riders.all(tin => city.tins.has(tin))
  expect does_every_tin_go_round(city, 600)
}

test "no carrier holds more than his load" (meddlings: List<Meddling>) {
  city = meddled(meddlings)
  for tin in city.tins {
    :carried(to, _) = tin.place else continue
    expect city.tins.count(other => other.place == tin.place) <= crew.load(to.station)
  }
}

test "lending stops when a crew is full, or the spares run out" {
  var city = City()
  for _ in 0..5 { city.apply(:lend(:handover(:west))) }
  expect (city.crew(:handover(:west)).strength, city.spare_carriers) == (4, 3)
  for station in stations { city.apply(:lend(station)) }
  expect city.spare_carriers == 0 and city.crew(:kitchen(:nerul)).strength == 1
}

test "a cook packs a lunch for each carrier" {
  lent = each(0..=3)
  var city = City()
  for _ in 0..lent { city.apply(:lend(:kitchen(:juhu))) }
  expect run_on(city, 8).tins.count(tin => tin.trip.is_full and tin.trip.mark.kitchen == :juhu)
    == 1 + lent
}

test "a cook with two carriers doesn't wait for a tin that's out, which keeps its turn" {
  (neha, boman) = (36, 45)
  expect customers[neha].name == "Neha" and customers[boman].name == "Boman"
  var city = run_on(City(), 456)
  city.apply(:lend(:kitchen(:vashi)))
  city = run_on(city, 13)
  expect city.tins[boman].packed < city.tins[neha].packed
  city = run_on(city, 5)
  expect city.tins[neha].packed == 470
  expect city.tins[boman].place is :home(_) and city.tins[boman].since == 474

  // The Harbour train is next at Vashi twelve ticks after Neha's.
  expect run_on(city, 8).tins[boman].packed == 482
}

test "cooks agree with a plain line of customers, whatever is changed" (meddlings: List<Meddling>) {
  set_time_limit(120s)
  var city = City(), line = List.filled_by(tin_count, id => id)
  for meddling in meddlings {
    city.apply(meddling.change)
    for _ in 0..meddling.pause { expect_packing(edit city, edit line) }
  }

  for _ in 0..150 { expect_packing(edit city, edit line) }
}

// Runs a tick. `line` has every customer, and those who are packed for go to its back.
fn expect_packing(edit city: City, edit line: List<Int>) {
  after = city.next()
  var due = List<Int>()
  for kitchen in atlas.Kitchen.all {
    if not after.railway.is_train_at(Landing { station: :kitchen(kitchen), end: :near }) {
      continue
    }

    waiting = line.filter(id => customers[id].mark.kitchen == kitchen)
    called = waiting[..city.crew(:kitchen(kitchen)).strength]
    due.append(called.filter(id => city.tins[id].place is :home(_)))
  }

  packed = line.filter(id => after.tins[id].trip.is_full and not city.tins[id].trip.is_full)
  expect packed.sorted() == due.sorted()
  line = line.filter(id => not due.has(id)) + due.sorted()
  city = after
}
