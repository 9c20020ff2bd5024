// A tin's journey ahead. Nothing in the city is random, so running a copy of it tells the future.
import ./city { City }
import ./marks { TinId }
import ./tin { Tin }

// Only a bug could keep a tin out this long. Tests find that every round ends within 600 ticks.
const horizon = 5000

// The city after some ticks in which nothing is changed.
pub spec fn later(city: City, ticks: Int) -> City {
  if ticks <= 0 { city } else { later(city, ticks - 1).next() }
}

// `states` has the tin at each tick from `start` until it next comes home.
pub data Journey { tin: TinId, start: Int, states: List<Tin> }

pub fn predict(city: City, id: TinId) -> Journey {
  // Predictions are exact until something is changed.
  claim result.tin == id and result.start == city.tick
  claim every ticks, state in result.states { state == later(city, ticks).tins[id] }
  claim result.states.size >= 2 and result.states[result.states.size - 1].place is :home(_)
  claim result.states[result.states.size - 2].place is not :home(_)

  var future = city
  var states: List<Tin> = [city.tins[id]]
  for ticks in 0..horizon {
    invariant identical(future, later(city, ticks)) and states.size == ticks + 1

    was_home = future.tins[id].place is :home(_)
    future = future.next()
    states.push(future.tins[id])
    if future.tins[id].place is :home(_) and not was_home {
      return Journey { tin: id, start: city.tick, states }
    }
  }

  panic("a tin never came home")
}

// The tick that the lunch reaches its desk, or none if the tin was already on its way home.
pub fn Journey.delivery(self) -> Int? {
  @states.first_where(state => state.place is :desk(_))?.since
}

pub fn Journey.homecoming(self) -> Int { @start + @states.size - 1 }

// A ride, a walk or a stay, from `tick` to `until`. The tin stands for `wait` ticks before it.
pub data Leg { key tick: Int, until: Int, state: Tin, wait: Int }

pub fn Journey.legs(self) -> List<Leg> {
  var legs = List<Leg>()
  for index, state in @states {
    if state.place is :queued(_) | :platform(_) { continue }
    until = @start + index + 1
    if legs.last()?.state == state {
      legs[legs.size - 1].until = until
    } else {
      wait = state.since - (legs.last()?.until else @states[0].since)
      legs.push(Leg { tick: state.since, until, state, wait })
    }
  }

  legs
}
