// The dabbawalas at one station, and when each of them sets off.
import ./atlas { End, Station, Walk }
import ./route { Slot, largest_crew }

// A station is never left without a carrier, or its tins would be stranded.
pub type Strength = Int where 1 <= it <= largest_crew

// A carrier walks toward `end` until the tick that he's due, and then stands there.
pub data Carrier { end: End = :near, set_off: Int = 0, due: Int = 0 }

// The first `strength` carriers are on duty. One who's stood down still finishes his walk.
pub data Crew {
  strength: Strength,
  carriers: [Carrier; largest_crew] = [Carrier {}; largest_crew],
  tins_carried: Int = 0,
}

// How many tins are waiting for a carrier at each end.
pub data Queues { near: Int, far: Int }

fn Queues.at(self, end: End) -> Int {
  if end == :near { @near } else { @far }
}

// Tins cross a handover in a crate, but go to and from a door one at a time.
pub fn load(station: Station) -> Int {
  if station is :handover(_) { 4 } else { 1 }
}

pub fn Crew.next(self, now: Int, queues: Queues, most: Int, walk: Walk) -> Crew {
  claim result.strength == @strength

  // Nobody turns back, or hurries, halfway across.
  claim every slot in 0..largest_crew {
    @carriers[slot].due <= now or result.carriers[slot] == @carriers[slot]
  }

  var crew = self
  for end in End.all {
    slot = @volunteer(end, now, queues, most) else continue
    crew.carriers[slot] = Carrier { end: end.other(), set_off: now, due: now + walk }
    crew.tins_carried += min(queues.at(end), most)
  }

  crew
}

// Carriers go in single file, so one leaves each end in a tick. He goes empty-handed if he sees
// more tins on the other side than his mates there can take.
fn Crew.volunteer(self, end: End, now: Int, queues: Queues, most: Int) -> Slot? {
  claim if result is some(slot) { @carriers[slot].due <= now }

  on_duty = @carriers[..@strength]
  mates = on_duty.count(carrier => carrier.end != end)
  if queues.at(end) == 0 and queues.at(end.other()) <= mates * most { return none }
  Slot.of(try on_duty.find_where(carrier => carrier.end == end and carrier.due <= now))
}

// The carrier who has just set off from this end.
pub fn Crew.leaving(self, end: End, now: Int) -> Slot? {
  claim if result is some(slot) { @carriers[slot].end != end and @carriers[slot].due > now }

  Slot.of(
    try @carriers.find_where(
      carrier => carrier.end != end and carrier.set_off == now and carrier.due > now
    )
  )
}
