// The tin that's being followed. Its journey is predicted once, and again only after a change, so
// the times on the page are promises that can be seen to be kept.
import ./rules/forecast { Journey, Leg }
import ./rules/marks { TinId }
import ./running

pub var journey: Journey? = none

// After any event, the journey that's shown has the tin where it really is.
tested claim if @journey is some(shown) {
  shown.states.get(running.now.tick - shown.start) == running.now.tins[shown.tin]
}

// The journey as it was predicted before any change.
pub var first_promise: Journey? = none

pub live legs_ahead: List<Leg> =
  (@journey?.legs() else []).filter(leg => leg.until > running.now.tick)

// The tick that the lunch will reach its desk, while that's still to come.
pub live delivery_due: Int? = if @journey?.delivery() is some(tick) and tick > running.now.tick {
  tick
} else {
  none
}

pub fn follow(id: TinId) {
  claim @journey == forecast.predict(running.now, id)

  @journey = forecast.predict(running.now, id)
  @first_promise = @journey
}

pub fn stop() { @journey = none }

// Once the tin is home, its next round is predicted.
pub fn renew_once_home() {
  if @journey is some(journey) and running.now.tick >= journey.homecoming() { follow(journey.tin) }
}

pub fn revise() {
  claim if old @journey is some(was) { @journey == forecast.predict(running.now, was.tin) }

  if @journey is some(journey) { @journey = forecast.predict(running.now, journey.tin) }
}

// After a jump in time, there's no earlier promise to compare the new one with.
pub fn start_over() {
  claim if old @journey is some(was) { @journey == forecast.predict(running.now, was.tin) }

  if @journey is some(journey) { follow(journey.tin) }
}
