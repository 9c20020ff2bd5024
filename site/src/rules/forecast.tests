import ./clockwork { Clockwork }
import ./samples { Meddling, meddled, run_on }

test "the first lunch's journey is as worked out by hand" {
  journey = predict(City(), 46)
  expect journey.delivery() == 22 and journey.homecoming() == 44
  expect journey.legs().map(leg => (leg.tick, leg.wait))
    == [(0, 0), (8, 3), (17, 7), (20, 1), (22, 0), (26, 1), (31, 3), (42, 1), (44, 0)]
}

test "each tin's tile is set at the tick that was promised" {
  var clockwork = Clockwork()
  clockwork.run(100)
  clockwork.apply(:add_tile(:island))
  journey = predict(clockwork.city, each(0..marks.tin_count))
  clockwork.run(journey.homecoming() - 100)
  cells = clockwork.wall.cells.filter(cell => cell.deliveries.any(it => it.tin == journey.tin))
  ticks = cells.map(cell => cell.tick).filter(tick => tick >= journey.states[0].since)
  expect ticks.size <= 1 and ticks.first() == journey.delivery()
}

test "a tin comes home when promised, whatever was changed before" (
  meddlings: List<Meddling>,
  id: TinId,
) {
  start = meddled(meddlings)
  journey = predict(start, id)
  arrived = run_on(start, journey.homecoming() - start.tick).tins[id]
  expect arrived.place is :home(_) and arrived.since == journey.homecoming()
}

test "the legs and their waits account for every tick of a journey" (
  meddlings: List<Meddling>,
  id: TinId,
) {
  journey = predict(meddled(meddlings), id)
  legs = journey.legs()
  for ticks, state in journey.states {
    tick = journey.start + ticks
    moving = legs.filter(leg => leg.tick <= tick < leg.until).map(leg => leg.state)
    waits = legs.count(leg => leg.tick - leg.wait <= tick < leg.tick)
    if state.place is :queued(_) | :platform(_) {
      expect moving.is_empty() and waits == 1
    } else {
      expect moving == [state] and waits == 0
    }
  }
}
