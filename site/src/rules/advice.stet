// What a head carrier would do about his station. He tries each choice on a copy of the city.
import ./atlas { Site, Station }
import ./city { Change, City }

// A change can release a burst of lunches that doesn't last, so a trial lets that pass first.
const settling_ticks = 120
const trial_ticks = 360

// Smaller differences than these come from where a trial happens to stop.
const least_extra_lunches = 5
const least_saving = 0.25

pub type Advice = leave_it | more_lunches(Change, percent: Int) | quicker(Change, ticks: F64)

data Trial { lunches: Int, mean_trip: F64 }

pub fn advise(city: City, station: Station) -> Advice {
  usual = trial(city)
  trials = choices(city, station).map(change => (change, trial(changed(copy city, change))))
  (change, best) = trials.max_by(((_, it)) => (it.lunches, -it.mean_trip)) else return :leave_it
  extra = best.lunches - usual.lunches
  saving = usual.mean_trip - best.mean_trip
  if extra >= least_extra_lunches {
    return :more_lunches(change, (extra * 100 + usual.lunches / 2) / usual.lunches)
  }

  if extra >= 0 and saving >= least_saving { :quicker(change, saving) } else { :leave_it }
}

fn choices(city: City, station: Station) -> List<Change> {
  var changes: List<Change> = [:lend(station)]
  if station is :handover(handover) {
    for site in Site.all { changes.push(:move_handover(handover, site)) }
  }

  changes.filter(change => city.allows(change))
}

fn changed(take city: City, change: Change) -> City {
  city.apply(change)
  city
}

fn trial(take city: City) -> Trial {
  for _ in 0..settling_ticks { city = city.next() }
  var lunches = 0, ticks = 0
  for _ in 0..trial_ticks {
    city = city.next()
    for tin in city.tins {
      if tin.place is :desk(_) and tin.since == city.tick {
        lunches += 1
        ticks += city.tick - tin.packed
      }
    }
  }

  Trial { lunches, mean_trip: F64(ticks) / F64(lunches) }
}
