// The proof that the two times which a user reads from a prediction are the real ones.
import ./clockwork { Clockwork }
import ./forecast { Journey, later, predict }
import ./marks { TinId }
import ./tin { Tin }
import ./wall

// Lets the clockwork run for as long as a prediction lasts, and watches the wall and the kitchen.
pub fn is_promise_kept(take works: Clockwork, id: TinId) -> Bool {
  // The tin's tile is set at the promised tick and no other, and it comes home when promised.
  claim result

  journey = predict(works.city, id)
  (due_at_desk, due_home) = (journey.delivery(), journey.homecoming())
  spec start = works.city
  for ticks in 1..journey.states.size {
    invariant identical(works.city, later(start, ticks - 1))
    invariant works.city.tick == journey.start + ticks - 1

    was_home = works.city.tins[id].place is :home(_)
    spec before = works.city
    _ = works.advance()
    proof delivery_is_the_arrival(journey, ticks)
    prove before.tins[id] == journey.states[ticks - 1]
      and works.city.tins[id] == journey.states[ticks]
    prove wall.has_arrived(before, works.city, id) == is_arrival(journey, ticks)
    now = works.city.tick
    has_come_home = works.city.tins[id].place is :home(_) and not was_home
    if works.wall.has_tile(now, id) != (due_at_desk == now) { return false }
    if has_come_home != (due_home == now) { return false }
  }

  works.city.tick == due_home
}

// A tin that hasn't left its desk has a time for that. It's still to come, unless the tin is there.
pub proof fn every_lunch_has_a_time(journey: Journey) {
  require journey.is_one_round()
  claim match journey.states[0].place {
    :desk(_) => journey.delivery() == journey.states[0].since
    else => if is_homeward(journey.states[0]) {
      journey.delivery() is none
    } else {
      journey.delivery() is some(tick)
        and journey.start < tick < journey.start + journey.states.size - 1
    }
  }

  prove every at in 0..journey.states.size { is_in_order(journey, 0, at) } by {
    goes_in_order(journey, 0, at)
  }
}

spec fn is_homeward(state: Tin) -> Bool { not state.trip.is_full and state.place is not :home(_) }

spec fn is_arrival(journey: Journey, ticks: Int) -> Bool {
  1 <= ticks < journey.states.size
    and journey.states[ticks - 1].place is :carried(_, _)
    and journey.states[ticks].place is :desk(_)
}

// A round goes out, has one stay at the desk, and comes back.
spec fn is_in_order(journey: Journey, from: Int, to: Int) -> Bool {
  require 0 <= from <= to < journey.states.size

  (early, late) = (journey.states[from], journey.states[to])
  is_past_desk = is_homeward(late) or to == journey.states.size - 1
  if is_homeward(early) { return is_past_desk }
  if early.place is :desk(_) { return late == early or is_past_desk }
  if late.place is :desk(_) {
    return from < late.since - journey.start <= to
      and is_arrival(journey, late.since - journey.start)
  }

  from == to or not is_past_desk or any at in from..to { journey.states[at].place is :desk(_) }
}

proof fn goes_in_order(journey: Journey, from: Int, to: Int) {
  require journey.is_one_round(), 0 <= from <= to < journey.states.size
  decreases to
  claim is_in_order(journey, from, to)

  if from < to { goes_in_order(journey, from, to - 1) }
}

proof fn delivery_is_the_arrival(journey: Journey, ticks: Int) {
  require journey.is_one_round(), ticks >= 1
  claim (journey.delivery() is some(tick) and tick == journey.start + ticks)
    == is_arrival(journey, ticks)

  if journey.states.find_where(state => state.place is :desk(_)) is some(first) {
    goes_in_order(journey, 0, first)
    if first < ticks < journey.states.size { goes_in_order(journey, first, ticks) }
  }
}
