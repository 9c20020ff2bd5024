// What a head carrier would do about his station. He tries each choice on a copy of the city.
import ./atlas { Site, Station }
import ./city { Change, City }

// A change can release a burst of lunches that doesn't last, so a trial lets that pass first.
const settling_ticks = 120
pub const trial_ticks = 1440

// A trial stops this often, so that whoever is waiting for it can get on with other things.
const ticks_at_a_stretch = 60

pub type Advice = leave_it | more_lunches(Change, percent: Int) | quicker(Change, ticks: F64)

// `ticks` is the time that all of its lunches took together.
data Trial { lunches: Int, ticks: Int } where lunches > 0

fn Trial.mean_trip(self) -> F64 { F64(@ticks) / F64(@lunches) }

// `rest` is called before each stretch of a trial.
pub fn advise(city: City, station: Station, rest: fn() = work_on) -> Advice {
  claim if result is :more_lunches(asked, _) | :quicker(asked, _) { asked is not :nudge(_) }

  usual = trial(city, rest)
  var trials = List<(Change, Trial)>()
  for change in choices(city, station) {
    invariant every tried in trials { tried.0 is not :nudge(_) }

    trials.push((change, trial(changed(copy city, change), rest)))
  }

  (change, best) = trials.max_by(((_, it)) => (it.lunches, -it.ticks)) else return :leave_it
  judge(change, best, usual)
}

pub fn work_on() {}

// Differences under 1%, or under a quarter of a tick, may come from where a trial happens to stop.
fn judge(change: Change, tried: Trial, usual: Trial) -> Advice {
  spec brings_more = tried.lunches * 100 >= usual.lunches * 101
  spec saves_enough =
    (4 * tried.ticks + tried.lunches) * usual.lunches <= 4 * usual.ticks * tried.lunches
  claim (result is :more_lunches(_, _)) == brings_more
  claim (result is :quicker(_, _))
    == (not brings_more and tried.lunches >= usual.lunches and saves_enough)

  // He never asks for what cost lunches in its trial, or for what gained nothing.
  claim if result is :more_lunches(asked, _) | :quicker(asked, _) {
    asked == change
      and tried.lunches >= usual.lunches
      and (tried.lunches > usual.lunches or tried.ticks < usual.ticks)
  }

  extra = tried.lunches - usual.lunches
  if extra * 100 >= usual.lunches {
    return :more_lunches(change, (extra * 100 + usual.lunches / 2) / usual.lunches)
  }

  // The means are compared as fractions, since floats could round exactly a quarter down.
  saving = usual.ticks * tried.lunches - tried.ticks * usual.lunches
  if extra < 0 or saving * 4 < usual.lunches * tried.lunches { return :leave_it }
  :quicker(change, usual.mean_trip() - tried.mean_trip())
}

fn choices(city: City, station: Station) -> List<Change> {
  claim every change in result { change is not :nudge(_) }

  var changes: List<Change> = [:lend(station)]
  if station is :handover(handover) {
    for site in Site.all { changes.push(:move_handover(handover, site)) }
  }

  changes.filter(change => city.allows(change))
}

fn changed(take city: City, change: Change) -> City {
  city.apply(change)
  city
}

fn trial(take city: City, rest: fn()) -> Trial {
  var lunches = 0, ticks = 0
  for passed in 0..settling_ticks + trial_ticks {
    if passed % ticks_at_a_stretch == 0 { rest() }
    city = city.next()
    if passed < settling_ticks { continue }
    for tin in city.tins {
      if tin.place is :desk(_) and tin.since == city.tick {
        lunches += 1
        ticks += city.tick - tin.packed
      }
    }
  }

  Trial { lunches, ticks }
}
