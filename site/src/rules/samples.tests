// The cities, runs and saves that several test files share. ../helpers.tests has what needs a page.
import random
import ./atlas { Handover, Line, Site, Station, stations }
import ./city { Change, City }
import ./railway { Length }
import ./run { Run }
import ./save
import ./snapshot { Press }

// Cities

pub fn run_on(take city: City, ticks: Int) -> City {
  for _ in 0..ticks { city = city.next() }
  city
}

// A change, and the ticks that pass before the next.
pub data Meddling { change: Change, pause: Int where 0 <= it <= 9 }

pub fn meddled(meddlings: [Meddling]) -> City {
  var city = run_on(City(), 40)
  for meddling in meddlings {
    city.apply(meddling.change)
    city = run_on(city, meddling.pause)
  }

  city
}

// The longest loops, with one carrier at each station. The south bridges are the longest.
pub fn slowest(site: Site) -> City {
  var city = City()
  for line in Line.all {
    for _ in 0..20 { city.apply(:add_tile(line)) }
  }

  for handover in Handover.all { city.apply(:move_handover(handover, site)) }
  for station in stations {
    for _ in 0..4 { city.apply(:recall(station)) }
  }

  city
}

// A few meddlings stay close to the first timetable, and this reaches any other.
pub data Setup { lengths: [Length; 4], sites: [Site; 3], loans: [Station; 11] }

pub fn Setup.changes(self, city: City) -> List<Change> {
  var changes = List<Change>()
  for line in Line.all {
    extra = @lengths[Int(line)] - city.railway.track(line).length
    for _ in 0..extra.abs() {
      changes.push(if extra > 0 { :add_tile(line) } else { :remove_tile(line) })
    }
  }

  for handover in Handover.all {
    changes.push(:move_handover(handover, @sites[Int(handover)]))
  }

  for station in stations { changes.push(:recall(station)) }
  for station in @loans { changes.push(:lend(station)) }
  changes
}

// Runs

pub const vashi_loan = Press.change(:lend(:kitchen(:vashi)))

pub fn play_to(edit run: Run, tick: Int) {
  while run.tick() < tick { _ = run.advance() }
}

pub type Action =
  | play(u8)
  | press(Press)
  | step_back
  | wind_back
  | undo
  | choose(u8)  // An entry of the list.
  | return_trip

pub fn act(edit run: Run, action: Action) {
  match action {
    :play(ticks) => play_to(edit run, run.tick() + ticks)
    :press(press) => _ = run.press(press)
    :step_back => _ = run.jump(:step_back)
    :wind_back => _ = run.jump(:wind_back)
    :undo => _ = run.jump(:undo)
    :choose(index) => if run.entries().get(index % 4) is some(entry) {
      _ = run.jump(:before(entry.id))
    }
    :return_trip => _ = run.jump(:return_trip)
  }
}

// Some 8,000 ticks of meddling, and then a scramble among what can still be reached.
pub fn long_session(seed: Int) -> List<Action> {
  presses: List<Press> = [
    vashi_loan,
    :change(:recall(:kitchen(:vashi))),
    :change(:move_handover(:west, :south)),
    :change(:move_handover(:west, :north)),
    :change(:remove_tile(:island)),
    :change(:nudge(:island)),
    :change(:nudge(:harbour)),
    :timetable(:lattice),
    :timetable(:smooth),
  ]

  var dice = random.new(seed), actions = List<Action>()
  for turn in 0..180 {
    actions.push(match dice.below(if turn < 130 { 4 } else { 12 }) {
      0 | 1 => :play(u8(dice.below(256)))
      2 | 3 => :press(presses[dice.below(presses.size)])
      4 | 5 => :step_back
      6 | 7 => :wind_back
      8 => :undo
      9 => :choose(u8(dice.below(4)))
      else => :return_trip
    })
  }

  actions
}

// Saves

// It has a press, a Return, and a first snapshot with 281 tiles.
pub fn sample_save() -> Text {
  var run = Run()
  _ = run.press(vashi_loan)
  play_to(edit run, 460)
  _ = run.jump(:step_back)
  save.write(run, :slow, false)
}

// That save, with its first match for some text replaced.
pub fn forged(from: Str, to: Str) -> Text {
  text = sample_save()
  (before, some(after)) = text.cut_text(from) else panic("the save has no {from}")
  "{before}{to}{after}"
}

pub const wrong_desk = (`{"desk":"belapur"}`, `{"desk":"worli"}`)

pub const missing_tin = (
  `,{"trip":{"mark":{"kitchen":"nerul","office":"belapur","desk":4},"is_full":false},`
    + `"place":{"riding":"harbour"},"since":451,"packed":425}`,
  "",
)
