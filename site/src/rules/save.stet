// The text that's kept from one visit to the next.
import json { Json }
import ./city { City }
import ./crew
import ./marks { customers, tin_count }
import ./run { Record, Run }
import ./snapshot { Snapshot }
import ./speed { Speed }
import ./timeline { Timeline }
import ./wall { Wall }

pub data Visit { run: Run, speed: Speed, is_playing: Bool }

data Save { run: Record, speed: Speed, is_playing: Bool }

Save is Json { is_saved = true }

pub fn write(run: Run, speed: Speed, is_playing: Bool) -> Text {
  json.encode(Save { run: run.record(), speed, is_playing })
}

// Returns none if the text can't be read, or if what it holds breaks a rule.
pub fn read(text: Str) -> Visit? {
  save = try json.try_decode<Save>(text)
  if not is_sound(save.run.first) { return none }
  Visit { run: try Run.reopen(save.run), speed: save.speed, is_playing: save.is_playing }
}

spec fn is_same_timeline(one: Timeline, other: Timeline) -> Bool {
  identical(one.now, other.now) and identical(one.seen, other.seen) and one.steps == other.steps
}

proof fn same_steps_same_past(one: Timeline, other: Timeline) {
  require identical(one.seen[0], other.seen[0]), one.steps == other.steps
  claim is_same_timeline(one, other)

  prove every at in 0..one.seen.size { identical(one.seen[at], other.seen[at]) } by {
    // It's an induction on the steps.
    timeline.retraces(one, other, at)
  }
}

// Reopening gives the same present, the same past and the same Return.
pub proof fn reopens_exactly(run: Run, speed: Speed, is_playing: Bool) {
  claim if read(write(run, speed, is_playing)) is some(visit) {
    is_same_timeline(visit.run.present, run.present)
      and (visit.run.furthest, visit.speed, visit.is_playing) == (run.furthest, speed, is_playing)
      and match (visit.run.left, run.left) {
        (some(reopened), some(left)) => is_same_timeline(reopened, left)
        (none, none) => true
        else => false
      }
  }

  if read(write(run, speed, is_playing)) is some(visit) {
    prove identical(visit.run.record(), run.record())
    same_steps_same_past(visit.run.present, run.present)
    if visit.run.left is some(reopened) and run.left is some(left) {
      same_steps_same_past(reopened, left)
    }
  }
}

// Express would take 8,000 years to get here, and from here no count can overflow for longer still.
const last_believable_tick = 10_000_000_000_000

// The types' own claims were tested as they were read. These are the other rules that the page
// relies on, which every real run keeps.
fn is_sound(state: Snapshot) -> Bool {
  (now, columns) = (state.tick(), state.pins.map(pin => pin.column))
  now <= last_believable_tick
    and are_crews_sound(state.works.city)
    and is_wall_sound(state.works.wall, now)
    and is_ascending(columns)
    and columns.all(column => 0 <= column <= wall.column(now))
}

fn are_crews_sound(city: City) -> Bool {
  are_counts_sound = city.crews.all(
    it => 0 <= it.tins_carried <= tin_count * city.tick
      and it.carriers.all(carrier => 0 <= carrier.set_off <= min(carrier.due, city.tick))
  )

  are_counts_sound and city.tins.all(tin => {
    :carried(to, _) = tin.place else return true
    city.tins.count(other => other.place == tin.place) <= crew.load(to.station)
  })
}

fn is_wall_sound(mosaic: Wall, now: Int) -> Bool {
  are_tiles_sound = mosaic.cells.all(
    cell => wall.is_kept(cell, now)
      and not cell.deliveries.is_empty()
      and is_ascending(cell.deliveries.map(it => it.tin))
      and cell.deliveries.all(
        it => it.kitchen == customers[it.tin].mark.kitchen and 0 < it.took <= cell.tick
      )
  )

  are_tiles_sound
    and is_ascending(mosaic.cells.map(cell => cell.tick))
    and mosaic.cells.sum(cell => cell.deliveries.size) <= mosaic.total <= tin_count * now
}

fn is_ascending(numbers: [Int]) -> Bool {
  every at in 1..numbers.size { numbers[at - 1] < numbers[at] }
}
