import ./atlas { Handover, Line }
import ./clockwork { Clockwork }
import ./samples { Setup, run_on, slowest }

test "on the first timetable, Vashi asks for a carrier, and the other fifteen for nothing" {
  settled = run_on(City(), 456)
  vashi = Station.kitchen(:vashi)
  expect lunches_with_and_without(settled, :lend(vashi)) == (975, 960)
  for station in atlas.stations {
    expect advise(settled, station)
      == if station == vashi { :more_lunches(:lend(vashi), 2) } else { :leave_it }
  }
}

fn lunches_with_and_without(city: City, change: Change) -> (Int, Int) {
  (trial(changed(copy city, change), work_on).lunches, trial(city, work_on).lunches)
}

test "an office that's a carrier short asks for him back" {
  short = changed(run_on(City(), 456), :recall(:office(:colaba)))
  expect advise(short, :office(:colaba)) is :quicker(:lend(:office(:colaba)), _)
}

test "advice still holds long after its trial" {
  var ignored = Clockwork()
  ignored.run(456)
  ignored.apply(
    each(
      Change.lend(:office(:belapur)),
      :move_handover(:west, :south),
      :add_tile(:island),
      :recall(:office(:worli)),
    )
  )
  opinion = advise(ignored.city, atlas.stations[each(0..atlas.station_count)])
  var heeded = copy ignored
  match opinion {
    :leave_it => return
    :more_lunches(change, _) | :quicker(change, _) => heeded.apply(change)
  }

  ignored.run(6000)
  heeded.run(6000)
  gain = F64(heeded.wall.total - ignored.wall.total) * 100.0 / F64(ignored.wall.total - 281)
  saving = (ignored.wall.mean_trip(456) else 0.0) - (heeded.wall.mean_trip(456) else 0.0)
  if opinion is :more_lunches(_, percent) {
    expect gain > 0.5 and (gain - F64(percent)).abs() < 1.5
  }

  if opinion is :quicker(_, ticks) { expect saving > 0.1 and (saving - ticks).abs() < 0.3 }
}

test "a trial has lunches to compare, even on the slowest railway" {
  expect trial(slowest(each(Site.north, :centre, :south)), work_on).lunches > 50
}

// The city as the page opens, with some tiles then laid on one loop, or lifted if that's negative.
fn retiled(line: Line, extra: Int) -> City {
  var city = run_on(City(), 456)
  for _ in 0..extra.abs() {
    city.apply(if extra > 0 { :add_tile(line) } else { :remove_tile(line) })
  }

  city
}

test "on a longer Island loop, nobody asks for a change that would cost lunches" {
  (extra, handover) = each((3, Handover.east), (4, Handover.west))
  expect advise(retiled(:island, extra), :handover(handover)) == :leave_it
}

test "on a longer Island loop, the changes that nobody asks for gain under 1% in a trial, or lose" {
  expect lunches_with_and_without(retiled(:island, 3), :move_handover(:east, :centre)) == (880, 876)
  longer = retiled(:island, 4)
  counts = choices(longer, :handover(:west)).map(change => lunches_with_and_without(longer, change))
  expect counts.max() == some((837, 840))
}

test "with two Western tiles lifted, Bandra asks for a carrier" {
  (shorter, bandra) = (retiled(:western, -2), Station.handover(:west))
  expect lunches_with_and_without(shorter, :lend(bandra)) == (1032, 961)
  expect advise(shorter, bandra) == :more_lunches(:lend(bandra), 7)
}

test "with four Harbour tiles lifted, Airoli asks to move to Mankhurd, which is quicker" {
  (shorter, move) = (retiled(:harbour, -4), Change.move_handover(:east, :centre))
  expect lunches_with_and_without(shorter, move) == (984, 984)
  expect advise(shorter, :handover(:east)) is :quicker(asked, ticks)
    and asked == move
    and ticks.to_fixed(1) == "1.0"
}

test "a head carrier asks for a change that gains exactly 1% or a quarter of a tick, and no less" {
  (change, usual) = (Change.lend(:kitchen(:juhu)), Trial { lunches: 1000, ticks: 32010 })
  expect judge(change, Trial { lunches: 1010, ticks: 90000 }, usual) == :more_lunches(change, 1)
  expect judge(change, Trial { lunches: 1009, ticks: 90000 }, usual) == :leave_it
  expect judge(change, Trial { lunches: 1000, ticks: 31760 }, usual) is :quicker(_, _)
  expect judge(change, Trial { lunches: 1000, ticks: 31761 }, usual) == :leave_it
  expect judge(change, Trial { lunches: 999, ticks: 10000 }, usual) == :leave_it
}

test "a handover's four trials rest every sixty ticks" {
  var rests = 0
  _ = advise(run_on(City(), 456), :handover(:west), rest: () => { rests += 1 })
  expect rests == 4 * (120 + 1440) / 60
}

// The lunches that a real wall gets in 1,440 ticks, once 120 have passed, and their average trip.
fn read_off_the_wall(take works: Clockwork) -> (Int, F64) {
  works.run(120)
  (before, start) = (works.wall.total, works.city.tick)
  var ticks = 0
  while works.city.tick < start + 1440 { ticks += works.advance().sum(lunch => lunch.took) }
  lunches = works.wall.total - before
  (lunches, F64(ticks) / F64(lunches))
}

const rounding_error = 1e-10

// The owner's rule, worked out plainly.
fn expected_advice(works: Clockwork, station: Station) -> Advice {
  var wishes: List<Change> = [:lend(station)]
  if station is :handover(handover) {
    wishes.append(Site.all.map(site => Change.move_handover(handover, site)))
  }

  (usual, usual_trip) = read_off_the_wall(copy works)
  var expected = Advice.leave_it, most = 0, quickest = 0.0
  for wish in wishes {
    if not works.city.allows(wish) { continue }
    var granted = copy works
    granted.apply(wish)
    (lunches, trip) = read_off_the_wall(granted)
    if lunches < most or (lunches == most and trip >= quickest) { continue }
    most = lunches
    quickest = trip
    percent = F64(lunches - usual) * 100.0 / F64(usual)
    expected = if percent >= 1.0 {
      :more_lunches(wish, percent.round().to_int_clamped())
    } else if lunches >= usual and usual_trip - trip > 0.25 - rounding_error {
      :quicker(wish, usual_trip - trip)
    } else {
      :leave_it
    }
  }

  expected
}

test "on any railway, advice follows the rule, by the lunches that really reach the wall" (
  setup: Setup,
  station: Station,
) {
  set_time_limit(300s)
  var works = Clockwork()
  works.run(456)
  for change in setup.changes(works.city) { works.apply(change) }
  expect advise(works.city, station) == expected_advice(works, station)
}
