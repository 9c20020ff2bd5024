// A tin's journey ahead. Nothing in the city is random, so running a copy of it tells the future.
import ./city { City }
import ./countdown { ticks_to_homecoming }
import ./counts { count_on }
import ./marks { TinId }
import ./tin { Tin, is_progress, is_stamped }

// The city after some ticks in which nothing is changed.
pub spec fn later(city: City, ticks: Int) -> City {
  if ticks <= 0 { city } else { later(city, ticks - 1).next() }
}

// `states` has the tin at each tick from `start` until it next comes home.
pub data Journey { tin: TinId, start: Int, states: List<Tin> }

spec fn is_homecoming(before: Tin, after: Tin) -> Bool {
  before.place is not :home(_) and after.place is :home(_)
}

// Each state follows from the one before, and the tin comes home at the last and no sooner.
pub spec fn Journey.is_one_round(self) -> Bool {
  @states.size >= 2 and @states[0].since <= @start and every ticks in 1..@states.size {
    (before, after) = (@states[ticks - 1], @states[ticks])
    is_progress(before, after)
      and is_stamped(before, after, @start + ticks)
      and is_homecoming(before, after) == (ticks == @states.size - 1)
  }
}

pub fn predict(city: City, id: TinId) -> Journey {
  // Predictions are exact until something is changed.
  claim result.tin == id and result.start == city.tick
  claim every ticks, state in result.states { state == later(city, ticks).tins[id] }
  claim result.is_one_round()

  // Every tin does come home, so there's always a prediction.
  claim terminates
  claim never panics except [count_on]

  var future = city
  var states: List<Tin> = [city.tins[id]]
  loop {
    spec ticks = states.size - 1

    invariant ticks >= 0 and identical(future, later(city, ticks))
    invariant future.tick == city.tick + ticks
      and states[ticks] == future.tins[id]
      and states[0] == city.tins[id]
    invariant every at in 1..states.size {
      is_progress(states[at - 1], states[at])
        and is_stamped(states[at - 1], states[at], city.tick + at)
        and not is_homecoming(states[at - 1], states[at])
    }

    decreases ticks_to_homecoming(future, id)

    was_home = future.tins[id].place is :home(_)
    spec before = future
    future = future.next()
    states.push(future.tins[id])
    if future.tins[id].place is :home(_) and not was_home {
      return Journey { tin: id, start: city.tick, states }
    }

    proof countdown.homecoming_comes_nearer(before, future, id)
  }
}

// The tick that the lunch reaches its desk, or none if the tin was already on its way home.
pub fn Journey.delivery(self) -> Int? {
  @states.first_where(state => state.place is :desk(_))?.since
}

pub fn Journey.homecoming(self) -> Int { @start + @states.size - 1 }

// A ride, a walk or a stay, from `tick` to `until`. The tin stands for `wait` ticks before it.
pub data Leg { key tick: Int, until: Int, state: Tin, wait: Int }

pub fn Journey.legs(self) -> List<Leg> {
  var legs = List<Leg>()
  for index, state in @states {
    if state.place is :queued(_) | :platform(_) { continue }
    until = @start + index + 1
    if legs.last()?.state == state {
      legs[legs.size - 1].until = until
    } else {
      wait = state.since - (legs.last()?.until else @states[0].since)
      legs.push(Leg { tick: state.since, until, state, wait })
    }
  }

  legs
}
