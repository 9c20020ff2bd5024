// All that going back restores, and the steps that lead from one such state to the next.
import json { Json }
import ./atlas { Line }
import ./city { Change, City }
import ./clockwork { Clockwork }
import ./timetable { Timetable }
import ./wall { Delivery }
import ./words

// The city has been at work this long when the page opens, so that the wall has stripes to show.
pub const opening_tick = 456

// One press of a button, however many tiles it lays.
pub type Press = change(Change) | timetable(Timetable)

pub fn Press.would_change(self, city: City) -> Bool {
  match self {
    :change(wanted) => city.allows(wanted)
    :timetable(timetable) => not timetable.is_running(city.railway)
  }
}

pub type Step = tick | press(Press)

// A pin marks a column of the wall, and is labelled with the last change that was made in it.
pub data Pin { key column: Int, text: Text }

pub type Snapshot { pub readonly works: Clockwork, pub readonly pins: List<Pin> }

// Saves that people already have call the pins "notes".
pub Snapshot is Json { pins as "notes" }

pub fn Snapshot.opening() -> Snapshot {
  // The number is spelt out so that it judges `opening_tick`.
  claim result.tick() == 456

  var works = Clockwork()
  works.run(opening_tick)
  Snapshot { works, pins: [] }
}

pub fn Snapshot.tick(self) -> Int { @works.city.tick }

// Returns the lunches that arrived.
pub fn Snapshot.take_step(edit self, step: Step) -> List<Delivery> {
  claim @tick() == old @tick() + Int(step == :tick)
  claim if step == :tick {
    @works.city == (old @works.city).next() and @pins == old @pins
  }

  claim if step != :tick { @works.wall == old @works.wall }
  claim if step is :press(:change(wanted)) and (old @works.city).allows(wanted) {
    wanted.is_made(old @works.city, @works.city)
  }

  match step {
    :tick => return @works.advance()
    :press(:change(wanted)) => @make(wanted)
    :press(:timetable(timetable)) => for line in Line.all {
      extra = timetable.lengths[Int(line)] - @works.city.railway.track(line).length
      for _ in 0..extra.abs() {
        @make(if extra > 0 { :add_tile(line) } else { :remove_tile(line) })
      }
    }
  }

  []
}

fn Snapshot.make(edit self, wanted: Change) {
  @works.apply(wanted)
  column = wall.column(@tick())
  @pins.retain(pin => column - wall.kept_columns < pin.column < column)
  @pins.push(Pin { column, text: words.outcome(@works.city, wanted) })
}

test "a timetable is one step, which leaves it running and labels its column once" {
  timetable = each(Timetable.one_more, :one_fewer, :lattice)
  var state = Snapshot.opening()
  expect Press.timetable(timetable).would_change(state.works.city)
  _ = state.take_step(:press(:timetable(timetable)))
  expect not Press.timetable(timetable).would_change(state.works.city)
  lengths = timetable.lengths.map(length => "{length}").join(" · ")
  expect state.pins == [Pin { column: 38, text: "{lengths} tiles" }]
}
