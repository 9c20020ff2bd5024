// The whole clockwork at one tick, and the changes that can be made to it.
import json { Json }
import ./atlas { End, Handover, Landing, Line, Site, Station, station_count, stations }
import ./counts { count_on }
import ./crew { Crew, Queues, Strength }
import ./marks { TinId, customers, tin_count }
import ./railway { Length, Railway, Track, ticks_to_train }
import ./route { Trip, largest_crew }
import ./tin {
  Scene, Tin, is_let_go_on_time, is_progress, is_prompt_boarding, is_safe_boarding, is_stamped,
}

// Those who aren't on duty at a station are spare, and can be lent to any.
pub const carrier_count = 27

pub type City {
  pub readonly tick: Int,
  pub readonly railway: Railway,
  pub readonly crews: List<Crew>,
  pub readonly spare_carriers: Int,
  pub readonly tins: List<Tin>,
}
  // No tin is lost: each customer has theirs, and it's on the direct route to their desk or home.
  claim @tins.size == tin_count
  claim every id in 0..tin_count { @tins[id].trip.mark == customers[id].mark }
  claim every tin in @tins { tin.is_on_route() }
  // No tin is given to the wrong person, or taken to the wrong kitchen.
  claim every id in 0..tin_count {
    match @tins[id].place {
      :desk(office) => office == customers[id].mark.office and @tins[id].trip.is_full
      :home(kitchen) => kitchen == customers[id].mark.kitchen and not @tins[id].trip.is_full
      else => true
    }
  }
  // No tin is dropped halfway, and no carrier comes from nowhere.
  claim @crews.size == station_count
  claim every tin in @tins { is_in_safe_hands(tin, @crews, @tick) }
  claim @spare_carriers >= 0 and @spare_carriers + @crews.sum(strength) == carrier_count
  claim every crew in @crews { crew.is_on_time(@tick) }
  // Turns go by these times, so none of them may be in the future.
  claim every tin in @tins { 0 <= tin.packed <= tin.since <= @tick }

// Reading a city tests each of those claims, so a save can't get round them.
pub City is Json

fn strength(crew: Crew) -> Int { crew.strength }

// A tin that's being carried has a carrier, who is still walking the way that it's going.
spec fn is_in_safe_hands(tin: Tin, crews: [Crew], now: Int) -> Bool {
  :carried(to, slot) = tin.place else return true
  crew = crews.get(to.station.index()) else return false
  crew.carriers[slot].end == to.end and crew.carriers[slot].due > now
}

// Where the trains start was chosen so that no two lunches share a cell of the wall.
const first_railway = Railway {
  tracks: [
    Track { length: 8, train: 0 },
    Track { length: 12, train: 5 },
    Track { length: 8, train: 0 },
    Track { length: 12, train: 10 },
  ],
  sites: [:centre, :centre, :north],
}

fn usual_strength(station: Station) -> Strength {
  match station {
    :handover(:middle) => 2
    :office(office) if office.line == :island => 2
    else => 1
  }
}

const first_crews = stations.map(station => Crew { strength: usual_strength(station) })
const first_spares = carrier_count - first_crews.sum(strength)

// Every tin starts empty, in its kitchen.
pub fn City.new() -> City {
  tins = customers.map(customer => Tin {
    trip: Trip { mark: customer.mark, is_full: false },
    place: :home(customer.mark.kitchen),
  })

  City { tick: 0, railway: first_railway, crews: first_crews, spare_carriers: first_spares, tins }
}

pub fn City.crew(self, station: Station) -> Crew { @crews[station.index()] }

// A kitchen's customers stand in line by when they were last packed for, whether or not their tins
// are home. A tie goes to the lower id.
pub spec fn City.is_ahead_for_cook(self, other: Int, id: TinId) -> Bool {
  rival = @tins.get(other) else return false
  tin = @tins[id]
  rival.trip.mark.kitchen == tin.trip.mark.kitchen
    and (rival.packed < tin.packed or (rival.packed == tin.packed and other < id))
}

pub spec fn City.ahead_for_cook(self, id: TinId) -> Int {
  range_list(0, tin_count).count(other => @is_ahead_for_cook(other, id))
}

// As the train goes by, a cook with N carriers packs for those of the first N in line whose tins
// are home, and for nobody else. Waiting for one that's still out would make a lent carrier cost
// lunches.
pub spec fn is_packed_in_turn(before: City, after: City, id: TinId) -> Bool {
  :home(kitchen) = before.tins[id].place else return true
  is_train_in = after.railway.is_alongside(Landing { station: :kitchen(kitchen), end: :near })
  is_called = before.ahead_for_cook(id) < before.crew(:kitchen(kitchen)).strength
  after.tins[id].trip.is_full == (is_train_in and is_called)
}

// Tins in one place stand in line by when they came there. A tie goes to the lower id.
pub spec fn City.is_ahead_in_queue(self, other: Int, id: TinId) -> Bool {
  rival = @tins.get(other) else return false
  tin = @tins[id]
  rival.place == tin.place
    and (rival.since < tin.since or (rival.since == tin.since and other < id))
}

pub spec fn City.ahead_in_queue(self, id: TinId) -> Int {
  range_list(0, tin_count).count(other => @is_ahead_in_queue(other, id))
}

// A crew attends to every queue, and whoever sets off takes a load of those that have waited
// longest.
pub spec fn is_picked_up_in_turn(before: City, after: City, id: TinId) -> Bool {
  :queued(from) = before.tins[id].place else return true
  Landing { station, end } = from
  is_called = before.ahead_in_queue(id) < crew.load(station)
  crew.attends(before.crew(station), after.crew(station), end, after.tick)
    and (after.tins[id].place != :queued(from))
      == (after.crew(station).has_left(end, after.tick) and is_called)
}

// A carrier who's walking finishes that walk on time, whatever was changed since he set off.
pub spec fn are_walks_kept(before: City, after: City) -> Bool {
  every index in 0..station_count {
    every slot in 0..largest_crew {
      carrier = before.crews[index].carriers[slot]
      carrier.due <= after.tick or after.crews[index].carriers[slot] == carrier
    }
  }
}

// The city one tick later.
pub fn City.next(self) -> City {
  claim result.tick == @tick + 1 and result.railway == @railway.next()
  claim every station: Station { result.crew(station).strength == @crew(station).strength }
  claim are_walks_kept(self, result)
  claim never panics except [count_on]
  claim every id in 0..tin_count { is_progress(@tins[id], result.tins[id]) }
  claim every id in 0..tin_count {
    is_safe_boarding(@tins[id].place, result.tins[id].place, result.railway)
      and is_prompt_boarding(@tins[id], result.tins[id].place, result.railway)
  }

  claim every id in 0..tin_count { is_stamped(@tins[id], result.tins[id], result.tick) }
  claim every id in 0..tin_count { is_packed_in_turn(self, result, id) }
  claim every id in 0..tin_count { is_picked_up_in_turn(self, result, id) }
  claim every id in 0..tin_count {
    is_let_go_on_time(@tins[id], result.tins[id].place, @crews, result.tick)
  }

  (now, railway, crews) = (count_on(@tick, 1), @railway.next(), @next_crews())
  scene = Scene { now, railway, crews_before: @crews, crews }
  tins = List.filled_by(tin_count, id => @tins[id].next(scene, @is_turn_of(id)))
  City { tick: now, railway, crews, spare_carriers: @spare_carriers, tins }
}

pub fn City.queues(self, station: Station) -> Queues {
  // The counts below imply this, but the prover doesn't find that step by itself. `City.next` needs
  // it, to show that a crew attends to any queue that a tin is in.
  claim every tin in @tins {
    if tin.place is :queued(from) and from.station == station { result.at(from.end) > 0 }
  }

  claim result.near == @tins.count(tin => tin.place == :queued(Landing { station, end: :near }))
  claim result.far == @tins.count(tin => tin.place == :queued(Landing { station, end: :far }))

  var queues = Queues { near: 0, far: 0 }
  for tin in @tins {
    if tin.place is :queued(from) and from.station == station {
      if from.end == :near { queues.near += 1 } else { queues.far += 1 }
    }
  }

  queues
}

fn City.next_crews(self) -> List<Crew> {
  claim result.size == station_count
  claim every index in 0..station_count {
    every end: End {
      if @queues(stations[index]).at(end) > 0 {
        crew.attends(@crews[index], result[index], end, @tick + 1)
      }
    }
  }

  now = count_on(@tick, 1)
  var crews = List<Crew>()
  for index, before in @crews {
    station = stations[index]
    crews.push(before.next(now, @queues(station), crew.load(station), @railway.walk(station)))
  }

  crews
}

// A cook looks at one customer for each of the kitchen's carriers. Carriers take what has waited
// longest.
fn City.is_turn_of(self, id: TinId) -> Bool {
  claim if @tins[id].place is :home(kitchen) {
    result == (@ahead_for_cook(id) < @crew(:kitchen(kitchen)).strength)
  }

  claim if @tins[id].place is :queued(from) {
    result == (@ahead_in_queue(id) < crew.load(from.station))
  }

  place = @tins[id].place
  match place {
    :home(kitchen) => {
      ahead = @rank(id, other => other.trip.mark.kitchen == kitchen, other => other.packed)
      ahead < @crew(:kitchen(kitchen)).strength
    }
    :queued(from) => {
      ahead = @rank(id, other => other.place == place, other => other.since)
      ahead < crew.load(from.station)
    }
    else => false
  }
}

// How many of its rivals come before a tin. A tie goes to the lower id.
fn City.rank(self, id: Int, is_rival: fn(Tin) -> Bool, time: fn(Tin) -> Int) -> Int {
  var ahead = 0
  for other_id, other in @tins {
    if is_rival(other) and (time(other), other_id) < (time(@tins[id]), id) { ahead += 1 }
  }

  ahead
}

pub type Change =
  | add_tile(Line)
  | remove_tile(Line)
  | move_handover(Handover, Site)
  | lend(Station)
  | recall(Station)
  | nudge(Line)

spec fn Change.extra_tiles(self, line: Line) -> Int {
  Int(self == :add_tile(line)) - Int(self == :remove_tile(line))
}

spec fn Change.extra_carriers(self, station: Station) -> Int {
  Int(self == :lend(station)) - Int(self == :recall(station))
}

spec fn Change.moves(self, station: Station) -> Bool {
  self is :move_handover(handover, _) and station == :handover(handover)
}

// The train has gone back one tile, and so the stop that was a tick away still is.
spec fn has_backed_up_for_a_stop(before: Railway, after: Railway, line: Line) -> Bool {
  after.track(line).next().train == before.track(line).train and any stop: Landing {
    stop.line() == line and ticks_to_train(before, stop) == 1 and ticks_to_train(after, stop) == 1
  }
}

// The change has taken effect, and nothing else is different, except that a train backs up if its
// tile was lifted, or to keep a stop ahead of it. The spares follow from the crews, since their
// total is fixed.
pub spec fn Change.is_made(self, before: City, after: City) -> Bool {
  are_loops_right = every line: Line {
    (was, now) = (before.railway.track(line), after.railway.track(line))
    is_train_right = if self == :nudge(line) {
      now.train == (was.train + 1) % was.length
    } else {
      now.train == min(was.train, now.length - 1)
        or (self == :remove_tile(line)
          and has_backed_up_for_a_stop(before.railway, after.railway, line))
    }

    now.length == was.length + @extra_tiles(line) and is_train_right
  }

  are_handovers_right = every handover: Handover {
    after.railway.site(handover) == match self {
      :move_handover(moved, site) if moved == handover => site
      else => before.railway.site(handover)
    }
  }

  are_crews_right = every station: Station {
    (was, now) = (before.crew(station), after.crew(station))
    now.strength == was.strength + @extra_carriers(station)
      and now == Crew { ..was, strength: now.strength }
  }

  are_loops_right
    and are_handovers_right
    and are_crews_right
    and after.tins == before.tins
    and after.tick == before.tick
}

pub fn City.allows(self, change: Change) -> Bool {
  // A change is refused only if it would pass a limit, do nothing, or nudge a train past a stop.
  claim result == match change {
    :add_tile(line) | :remove_tile(line) =>
      6 <= @railway.track(line).length + change.extra_tiles(line) <= 18
    :move_handover(handover, site) => site != @railway.site(handover)
    :lend(station) | :recall(station) => {
      extra = change.extra_carriers(station)
      1 <= @crew(station).strength + extra <= 4 and extra <= @spare_carriers
    }
    :nudge(line) => every stop: Landing {
      stop.line() != line or not @railway.next().is_alongside(stop)
    }
  }

  match change {
    :add_tile(line) => @railway.track(line).length < railway.most_tiles
    :remove_tile(line) => @railway.track(line).length > railway.fewest_tiles
    :move_handover(handover, site) => @railway.site(handover) != site
    :lend(station) => @spare_carriers > 0 and @crew(station).strength < largest_crew
    :recall(station) => @crew(station).strength > 1
    :nudge(line) => @railway.stop_ahead(line) is none
  }
}

// A change that isn't allowed does nothing.
pub fn City.apply(edit self, change: Change) {
  claim @tins == old @tins and @tick == old @tick
  claim if old @allows(change) { change.is_made(old self, self) } else { self == old self }

  // No change makes a train miss a stop that wasn't moved. That would cost at least five ticks.
  claim every stop: Landing {
    change.moves(stop.station)
      or ticks_to_train(@railway, stop) <= ticks_to_train(old @railway, stop) + 2
  }

  // A nudge brings every call of its own train a tick sooner, and no other's.
  claim if change is :nudge(line) and old @allows(change) {
    every stop: Landing {
      ticks_to_train(@railway, stop)
        == ticks_to_train(old @railway, stop) - Int(stop.line() == line)
    }
  }

  if not @allows(change) { return }
  match change {
    :add_tile(line) => @railway.lay_tile(line)
    :remove_tile(line) => @railway.lift_tile(line)
    :move_handover(handover, site) => @railway.move_handover(handover, site)
    :lend(station) => {
      @crews[station.index()].strength += 1
      @spare_carriers -= 1
    }
    :recall(station) => {
      @crews[station.index()].strength -= 1
      @spare_carriers += 1
    }
    :nudge(line) => @railway.nudge(line)
  }
}
