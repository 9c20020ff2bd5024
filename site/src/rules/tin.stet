// One tin, and the one move that it can make in a tick.
import ./atlas { Landing, station_count }
import ./crew { Crew }
import ./railway { Railway }
import ./route { Place, Trip }

pub const ticks_to_eat = 3

// `since` is the tick that it came to its place, and `packed` the tick that it was last filled.
pub data Tin { trip: Trip, place: Place, since: Int = 0, packed: Int = 0 }

// What's going on round the tins, once the trains and the crews have made their moves.
pub data Scene { now: Int, railway: Railway, crews_before: [Crew], crews: [Crew] }
  where now >= 0 and crews_before.size == station_count and crews.size == station_count

pub spec fn Tin.is_on_route(self) -> Bool { @trip.moves_left(@place) is not none }

// A tin stays where it is, or comes one move nearer its goal, or turns round once it's there.
pub spec fn is_progress(before: Tin, after: Tin) -> Bool {
  moves = before.trip.moves_left(before.place) else return false
  if after == before { return true }
  if moves == 0 {
    return after.trip == Trip { ..before.trip, is_full: not before.trip.is_full }
      and after.place == :queued(after.trip.origin().opposite())
  }

  after.trip == before.trip and after.trip.moves_left(after.place) == some(moves - 1)
}

// A tin gets on or off a train only while that train is at the tin's platform.
pub spec fn is_safe_boarding(before: Place, after: Place, tracks: Railway) -> Bool {
  match (before, after) {
    (:platform(at), :riding(line)) | (:riding(line), :queued(at)) =>
      not at.is_door() and at.line() == line and tracks.is_alongside(at)
    (:riding(_), _) | (_, :riding(_)) => after == before
    else => true
  }
}

// A tin never misses its train, and is never taken past its stop.
pub spec fn is_prompt_boarding(before: Tin, after: Place, tracks: Railway) -> Bool {
  match before.place {
    :platform(at) if tracks.is_alongside(at) => after is :riding(_)
    :riding(line) if tracks.is_alongside(before.trip.exit(line)) => after is :queued(_)
    else => true
  }
}

// A tin is set down as soon as its carrier is due, and leaves its desk as soon as it's been eaten.
pub spec fn is_let_go_on_time(before: Tin, after: Place, crews: [Crew], now: Int) -> Bool {
  has_moved = after != before.place
  match before.place {
    :carried(to, slot) =>
      crews.get(to.station.index()) is some(crew) and has_moved == (crew.carriers[slot].due <= now)
    :desk(_) => has_moved == (before.since + ticks_to_eat <= now)
    else => true
  }
}

// A tin's two times are set when it moves and when it's packed, and at no other tick.
pub spec fn is_stamped(before: Tin, after: Tin, now: Int) -> Bool {
  if after.place == before.place { return after == before }
  after.since == now and after.packed == if before.place is :home(_) { now } else { before.packed }
}

// `is_its_turn` says whether it's next for the cook or for a carrier.
pub fn Tin.next(self, scene: Scene, is_its_turn: Bool) -> Tin {
  claim result.trip.mark == @trip.mark
  claim if @is_on_route() { result.is_on_route() and is_progress(self, result) }
  claim if @is_on_route() { is_safe_boarding(@place, result.place, scene.railway) }
  claim is_prompt_boarding(self, result.place, scene.railway)
  claim is_let_go_on_time(self, result.place, scene.crews_before, scene.now)
  claim is_stamped(self, result, scene.now)

  place = @next_place(scene, is_its_turn) else return self
  var tin = Tin { ..self, place, since: scene.now }
  if @place is :desk(_) { tin.trip.is_full = false }
  if @place is :home(_) {
    tin.trip.is_full = true
    tin.packed = scene.now
  }

  tin
}

fn Tin.next_place(self, scene: Scene, is_its_turn: Bool) -> Place? {
  match @place {
    // Cooks take their time from the train, and pack as it goes by.
    :home(kitchen) => {
      door = Landing { station: :kitchen(kitchen), end: :far }
      if is_its_turn and scene.railway.is_train_at(door.opposite()) { return :queued(door) }
    }
    :queued(from) => {
      slot = try scene.crews[from.station.index()].leaving(from.end, scene.now)
      if is_its_turn { return :carried(from.opposite(), slot) }
    }
    :carried(to, slot) => {
      if scene.crews_before[to.station.index()].carriers[slot].due <= scene.now {
        return set_down(to)
      }
    }
    :platform(landing) => {
      if scene.railway.is_train_at(landing) { return :riding(landing.line()) }
    }
    :riding(line) => {
      exit = @trip.exit(line)
      if scene.railway.is_train_at(exit) { return :queued(exit) }
    }
    :desk(office) => {
      door = Landing { station: :office(office), end: :far }
      if @since <= scene.now - ticks_to_eat { return :queued(door) }
    }
  }

  none
}

fn set_down(landing: Landing) -> Place {
  match (landing.station, landing.end) {
    (:kitchen(kitchen), :far) => :home(kitchen)
    (:office(office), :far) => :desk(office)
    else => :platform(landing)
  }
}
