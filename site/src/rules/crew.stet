// The dabbawalas at one station, and when each of them sets off.
import ./atlas { End, Station, Walk, longest_walk }
import ./counts { count_on }
import ./route { Slot, largest_crew }

// A station is never left without a carrier, or its tins would be stranded.
pub type Strength = Int where 1 <= it <= largest_crew

// The most tins that one carrier takes.
pub type Load = Int where 1 <= it <= 4

// A carrier walks toward `end` until the tick that he's due, and then stands there.
pub data Carrier { end: End = :near, set_off: Int = 0, due: Int = 0 }

// The first `strength` carriers are on duty. One who's stood down still finishes his walk.
pub data Crew {
  strength: Strength,
  carriers: [Carrier; largest_crew] = [Carrier {}; largest_crew],
  tins_carried: Int = 0,
}

// How many tins are waiting for a carrier at each end.
pub data Queues { near: Int, far: Int }

pub fn Queues.at(self, end: End) -> Int {
  if end == :near { @near } else { @far }
}

// Tins cross a handover in a crate, but go to and from a door one at a time.
pub fn load(station: Station) -> Load {
  if station is :handover(_) { 4 } else { 1 }
}

// Nobody is more than one walk away from being free.
pub spec fn Crew.is_on_time(self, now: Int) -> Bool {
  every slot in 0..largest_crew { @carriers[slot].due <= now + longest_walk }
}

// At most this many ticks pass before somebody sets off from an end where a tin is waiting.
pub spec fn Crew.ticks_to_leave(self, end: End, now: Int) -> Int {
  opaque

  claim result >= 1 and (result <= 2 * longest_walk or not @is_on_time(now))

  last = @strength - 1
  min(
    min(@carriers[0].ticks_to_leave(end, now), @carriers[min(1, last)].ticks_to_leave(end, now)),
    min(@carriers[min(2, last)].ticks_to_leave(end, now), @carriers[last].ticks_to_leave(end, now)),
  )
}

spec fn Carrier.ticks_to_leave(self, end: End, now: Int) -> Int {
  max(@due - now, 1) + if @end == end { 0 } else { longest_walk }
}

// In the tick `now`, somebody sets off from this end, or else that comes a tick nearer.
pub spec fn attends(before: Crew, after: Crew, end: End, now: Int) -> Bool {
  after.has_left(end, now) or after.ticks_to_leave(end, now) < before.ticks_to_leave(end, now - 1)
}

pub spec fn Crew.has_left(self, end: End, now: Int) -> Bool {
  any carrier in @carriers {
    carrier.end != end and carrier.set_off == now and carrier.due > now
  }
}

pub fn Crew.next(self, now: Int, queues: Queues, most: Load, walk: Walk) -> Crew {
  claim result.strength == @strength

  // Nobody turns back, or hurries, halfway across.
  claim every slot in 0..largest_crew {
    @carriers[slot].due <= now or result.carriers[slot] == @carriers[slot]
  }

  // No queue is ignored.
  claim if @is_on_time(now - 1) { result.is_on_time(now) }
  claim every end: End {
    if @is_on_time(now - 1) and queues.at(end) > 0 { attends(self, result, end, now) }
  }

  var crew = self
  for end in End.all {
    slot = @volunteer(end, now, queues, most) else continue
    crew.carriers[slot] = Carrier { end: end.other(), set_off: now, due: count_on(now, walk) }
    crew.tins_carried = count_on(crew.tins_carried, min(queues.at(end), most))
  }

  crew
}

// Carriers go in single file, so one leaves each end in a tick. He goes empty-handed if he sees
// more tins on the other side than his mates there can take.
fn Crew.volunteer(self, end: End, now: Int, queues: Queues, most: Load) -> Slot? {
  claim if result is some(slot) { @carriers[slot].due <= now }
  claim if result is some(slot) { slot < @strength and @carriers[slot].end == end }

  spec is_anyone_free = any slot in 0..@strength {
    @carriers[slot].end == end and @carriers[slot].due <= now
  }

  spec are_all_here = every slot in 0..@strength { @carriers[slot].end == end }
  claim if is_anyone_free
      and (queues.at(end) > 0 or (queues.at(end.other()) > 0 and are_all_here)) {
    result is not none
  }

  on_duty = @carriers[..@strength]
  mates = on_duty.count(carrier => carrier.end != end)
  if queues.at(end) == 0 and queues.at(end.other()) <= mates * most { return none }
  Slot.of(try on_duty.find_where(carrier => carrier.end == end and carrier.due <= now))
}

// The carrier who has just set off from this end.
pub fn Crew.leaving(self, end: End, now: Int) -> Slot? {
  claim if result is some(slot) { @carriers[slot].end != end and @carriers[slot].due > now }
  claim (result is not none) == @has_left(end, now)

  Slot.of(
    try @carriers.find_where(
      carrier => carrier.end != end and carrier.set_off == now and carrier.due > now
    )
  )
}
