// A tin's journey ahead. Nothing in the city is random, so running a copy of it tells the future.
import ./city { City }
import ./marks { TinId }
import ./tin { Tin }

// Only a bug could keep a tin out this long. Tests find that every round ends within 600 ticks.
const horizon = 5000

// The city after some ticks in which nothing is changed.
pub spec fn later(city: City, ticks: Int) -> City {
  if ticks <= 0 { city } else { later(city, ticks - 1).next() }
}

// `states` has the tin at each tick from `start` until it next comes home.
pub data Journey { tin: TinId, start: Int, states: List<Tin> }

pub fn predict(city: City, id: TinId) -> Journey {
  // Predictions are exact until something is changed.
  claim result.tin == id and result.start == city.tick
  claim every ticks, state in result.states { state == later(city, ticks).tins[id] }
  claim result.states.size >= 2 and result.states[result.states.size - 1].place is :home(_)

  var future = city
  var states: List<Tin> = [city.tins[id]]
  for ticks in 0..horizon {
    invariant identical(future, later(city, ticks)) and states.size == ticks + 1

    was_home = future.tins[id].place is :home(_)
    future = future.next()
    states.push(future.tins[id])
    if future.tins[id].place is :home(_) and not was_home {
      return Journey { tin: id, start: city.tick, states }
    }
  }

  panic("a tin never came home")
}

// The tick that the lunch reaches its desk, or none if the tin was already on its way home.
pub fn Journey.delivery(self) -> Int? {
  @states.first_where(state => state.place is :desk(_))?.since
}

pub fn Journey.homecoming(self) -> Int { @start + @states.size - 1 }

// A ride, a walk or an arrival, and the ticks that the tin stands waiting before it.
pub data Leg { key tick: Int, state: Tin, wait: Int }

pub fn Journey.legs(self) -> List<Leg> {
  var legs = List<Leg>()
  var waiting_since: Int? = none
  for index, state in @states {
    if index > 0 and state == @states[index - 1] { continue }
    if state.place is :queued(_) | :platform(_) {
      waiting_since = waiting_since else state.since
    } else {
      legs.push(Leg {
        tick: state.since,
        state,
        wait: state.since - (waiting_since else state.since),
      })

      waiting_since = none
    }
  }

  legs
}
