// The proof that nothing waits for ever. Each tin has a countdown, which is never negative, and
// gets smaller at every tick. None of this runs.
import ./atlas { Landing, longest_walk }
import ./city { City, are_walks_kept, is_packed_in_turn, is_picked_up_in_turn }
import ./marks { TinId, tin_count }
import ./railway { most_tiles, ticks_to_train, train_comes_nearer }
import ./tin { Tin, is_let_go_on_time, is_progress, is_prompt_boarding, is_stamped, ticks_to_eat }

// These limits are generous. The longest wait, for instance, is behind every other tin in the city.
const longest_pickup = 2 * longest_walk
const longest_wait = (tin_count + 1) * longest_pickup
const most_moves_one_way = 18
const longest_round = (2 * most_moves_one_way + 1) * longest_wait
const longest_turn = longest_round + most_tiles

// This is what the proof needs from the claims of `City.next`.
pub spec fn is_tick(before: City, after: City) -> Bool {
  after.tick == before.tick + 1
    and after.railway == before.railway.next()
    and are_walks_kept(before, after)
    and every id in 0..tin_count {
      (was, now) = (before.tins[id], after.tins[id])
      is_progress(was, now)
        and is_stamped(was, now, after.tick)
        and is_prompt_boarding(was, now.place, after.railway)
        and is_let_go_on_time(was, now.place, before.crews, after.tick)
        and is_picked_up_in_turn(before, after, id)
        and is_packed_in_turn(before, after, id)
    }
}

pub proof fn next_is_a_tick(city: City) {
  claim if city.next() returns after { is_tick(city, after) }
}

// Nobody joins a queue ahead of a tin, and a carrier who leaves without it takes one that was
// ahead.
proof fn queue_moves_up(before: City, after: City, id: TinId, from: Landing) {
  require is_tick(before, after),
    before.tins[id].place == :queued(from),
    after.tins[id] == before.tins[id]
  claim after.ahead_in_queue(id) <= before.ahead_in_queue(id)
  claim if after.crew(from.station).has_left(from.end, after.tick) {
    after.ahead_in_queue(id) < before.ahead_in_queue(id)
  }

  ids = range_list(0, tin_count)
  count_shrinks(
    ids,
    other => before.is_ahead_in_queue(other, id),
    other => after.is_ahead_in_queue(other, id),
  )

  // However small his load, a carrier takes the tin at the head of the queue.
  first = first_in_queue(before, id, tin_count)
  prove before.ahead_in_queue(first) == 0
  prove ids[first] == first
}

// The tin at the head of this one's queue, looking only at the ids below a limit.
spec fn first_in_queue(city: City, id: TinId, limit: Int) -> TinId {
  require 0 <= limit <= tin_count
  claim result == id or city.is_ahead_in_queue(result, id)
  claim every other in 0..limit { not city.is_ahead_in_queue(other, result) }

  if limit == 0 { return id }
  first = first_in_queue(city, id, limit - 1)
  if city.is_ahead_in_queue(limit - 1, first) { limit - 1 } else { first }
}

proof fn count_shrinks(ids: [Int], was: fn(Int) -> Bool, now: fn(Int) -> Bool) {
  require every id in ids {
    if now(id) { was(id) }
  }

  claim ids.count(now) <= ids.count(was)
  claim every id in ids {
    if was(id) and not now(id) { ids.count(now) < ids.count(was) }
  }

  if ids.size > 0 { count_shrinks(ids[..ids.size - 1], was, now) }
}

// At most this many ticks pass before a tin that's out makes its next move.
spec fn ticks_to_move(city: City, id: TinId) -> Int {
  opaque

  claim 1 <= result <= longest_wait

  state = city.tins[id]
  match state.place {
    :platform(at) => ticks_to_train(city.railway, at)
    :riding(line) => ticks_to_train(city.railway, state.trip.exit(line))
    :queued(from) => city.ahead_in_queue(id) * longest_pickup
      + city.crew(from.station).ticks_to_leave(from.end, city.tick)
    :carried(to, slot) => city.crew(to.station).carriers[slot].due - city.tick
    :desk(_) => max(state.since + ticks_to_eat - city.tick, 1)
    :home(_) => 1
  }
}

proof fn move_comes_nearer(before: City, after: City, id: TinId) {
  require is_tick(before, after),
    before.tins[id].place is not :home(_),
    after.tins[id] == before.tins[id]
  claim ticks_to_move(after, id) < ticks_to_move(before, id)

  state = before.tins[id]
  if state.place is :platform(at) { train_comes_nearer(before.railway, after.railway, at) }
  if state.place is :riding(line) {
    train_comes_nearer(before.railway, after.railway, state.trip.exit(line))
  }

  if state.place is :queued(from) { queue_moves_up(before, after, id, from) }
}

spec fn moves_to_home(state: Tin) -> Int {
  opaque

  require state.is_on_route()
  claim 0 <= result <= 2 * most_moves_one_way + 1
  claim (result == 0) == (state.place is :home(_))

  (state.trip.moves_left(state.place) else 0)
    + if state.trip.is_full { most_moves_one_way + 1 } else { 0 }
}

// At most this many ticks pass before a tin is home, if nothing is changed.
pub spec fn ticks_to_home(city: City, id: TinId) -> Int {
  opaque

  claim 0 <= result <= longest_round
  claim (result == 0) == (city.tins[id].place is :home(_))

  moves = moves_to_home(city.tins[id])
  if moves == 0 { 0 } else { (moves - 1) * longest_wait + ticks_to_move(city, id) }
}

// Every tin that's out gets home.
pub proof fn home_comes_nearer(before: City, after: City, id: TinId) {
  require is_tick(before, after), before.tins[id].place is not :home(_)
  claim ticks_to_home(after, id) < ticks_to_home(before, id)

  // A move takes more off the countdown than the wait for the next can put back.
  prove after.tins[id] == before.tins[id]
    or moves_to_home(after.tins[id]) < moves_to_home(before.tins[id])

  if after.tins[id] == before.tins[id] { move_comes_nearer(before, after, id) }
}

// The customer at the head of this one's line, looking only at the ids below a limit.
spec fn first_for_cook(city: City, id: TinId, limit: Int) -> TinId {
  require 0 <= limit <= tin_count
  claim result == id or city.is_ahead_for_cook(result, id)
  claim every other in 0..limit { not city.is_ahead_for_cook(other, result) }

  if limit == 0 { return id }
  first = first_for_cook(city, id, limit - 1)
  if city.is_ahead_for_cook(limit - 1, first) { limit - 1 } else { first }
}

pub spec fn is_packed(before: City, after: City, id: TinId) -> Bool {
  before.tins[id].place is :home(_) and after.tins[id].trip.is_full
}

// A customer who's passed over keeps their turn, and moves up when one who's ahead is packed for.
pub proof fn turn_is_kept(before: City, after: City, id: TinId) {
  require is_tick(before, after), not is_packed(before, after, id)
  claim every other in 0..tin_count {
    after.is_ahead_for_cook(other, id)
      == (before.is_ahead_for_cook(other, id) and not is_packed(before, after, other))
  }
}

proof fn line_moves_up(before: City, after: City, id: TinId) {
  require is_tick(before, after), not is_packed(before, after, id)

  spec first = first_for_cook(before, id, tin_count)
  claim after.ahead_for_cook(id) <= before.ahead_for_cook(id)
  claim if is_packed(before, after, first) {
    after.ahead_for_cook(id) < before.ahead_for_cook(id)
  } else {
    first_for_cook(after, id, tin_count) == first
  }

  ids = range_list(0, tin_count)
  turn_is_kept(before, after, id)
  prove ids[first] == first
  if not is_packed(before, after, first) { turn_is_kept(before, after, first) }
}

// Whoever is first in line only has to wait for their tin, and then for the train.
spec fn ticks_as_first(city: City, id: TinId) -> Int {
  opaque

  claim 1 <= result <= longest_turn

  :home(kitchen) = city.tins[id].place else return ticks_to_home(city, id) + most_tiles
  ticks_to_train(city.railway, Landing { station: :kitchen(kitchen), end: :near })
}

proof fn first_is_served(before: City, after: City, id: TinId) {
  require is_tick(before, after), before.ahead_for_cook(id) == 0, not is_packed(before, after, id)
  claim ticks_as_first(after, id) < ticks_as_first(before, id)

  if before.tins[id].place is :home(kitchen) {
    platform = Landing { station: :kitchen(kitchen), end: :near }
    train_comes_nearer(before.railway, after.railway, platform)
  } else {
    home_comes_nearer(before, after, id)
  }
}

// At most this many ticks pass before a customer's next lunch is packed, if nothing is changed.
pub spec fn ticks_to_packing(city: City, id: TinId) -> Int {
  opaque

  claim result >= 1

  city.ahead_for_cook(id) * longest_turn + ticks_as_first(city, first_for_cook(city, id, tin_count))
}

// Nobody is passed over for ever.
pub proof fn packing_comes_nearer(before: City, after: City, id: TinId) {
  require is_tick(before, after), not is_packed(before, after, id)
  claim ticks_to_packing(after, id) < ticks_to_packing(before, id)

  line_moves_up(before, after, id)
  first = first_for_cook(before, id, tin_count)
  if not is_packed(before, after, first) { first_is_served(before, after, first) }
}

// At most this many ticks pass before a tin next comes home. One that's there has to go out first.
pub spec fn ticks_to_homecoming(city: City, id: TinId) -> Int {
  opaque

  claim result >= 1

  if city.tins[id].place is :home(_) {
    ticks_to_packing(city, id) + longest_round
  } else {
    ticks_to_home(city, id)
  }
}

pub proof fn homecoming_comes_nearer(before: City, after: City, id: TinId) {
  require is_tick(before, after)
  require before.tins[id].place is :home(_) or after.tins[id].place is not :home(_)
  claim ticks_to_homecoming(after, id) < ticks_to_homecoming(before, id)

  if before.tins[id].place is not :home(_) { home_comes_nearer(before, after, id) }
  if not is_packed(before, after, id) { packing_comes_nearer(before, after, id) }
}
