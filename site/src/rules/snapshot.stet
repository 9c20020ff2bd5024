// All that going back restores, and the steps that lead from one such state to the next.
import json { Json }
import ./atlas { Line }
import ./city { Change, City }
import ./clockwork { Clockwork }
import ./railway { Railway }
import ./wall { Delivery }
import ./words

// The city has been at work this long when the page opens, so that the wall has stripes to show.
pub const opening_tick = 456

pub table Timetable | title: Str  | lengths: [Int; 4] {
  smooth            | "Smooth"    | [8, 12, 8, 12]
  one_more          | "One more"  | [8, 13, 8, 12]
  one_fewer         | "One fewer" | [8, 11, 8, 12]
  lattice           | "Lattice"   | [13, 13, 13, 11]
}

pub fn Timetable.is_running(self, tracks: Railway) -> Bool {
  Line.all.all(line => tracks.track(line).length == @lengths[Int(line)])
}

// One press of a button, however many tiles it lays.
pub type Press = change(Change) | timetable(Timetable)

pub fn Press.would_change(self, city: City) -> Bool {
  match self {
    :change(wanted) => city.allows(wanted)
    :timetable(timetable) => not timetable.is_running(city.railway)
  }
}

pub type Step = tick | press(Press)

// The wall is labelled with the last change that was made in each column.
pub data Note { key column: Int, text: Text }

pub type Snapshot { pub readonly works: Clockwork, pub readonly notes: List<Note> }

pub Snapshot is Json

pub fn Snapshot.opening() -> Snapshot {
  claim result.tick() == 456

  var works = Clockwork()
  works.run(opening_tick)
  Snapshot { works, notes: [] }
}

pub fn Snapshot.tick(self) -> Int { @works.city.tick }

// Returns the lunches that arrived.
pub fn Snapshot.take_step(edit self, step: Step) -> List<Delivery> {
  claim @tick() == old @tick() + Int(step == :tick)
  claim if step == :tick {
    @works.city == (old @works.city).next() and @notes == old @notes
  }

  claim if step != :tick { @works.wall == old @works.wall }
  claim if step is :press(:change(wanted)) and (old @works.city).allows(wanted) {
    wanted.is_made(old @works.city, @works.city)
  }

  match step {
    :tick => return @works.advance()
    :press(:change(wanted)) => @make(wanted)
    :press(:timetable(timetable)) => for line in Line.all {
      extra = timetable.lengths[Int(line)] - @works.city.railway.track(line).length
      for _ in 0..extra.abs() {
        @make(if extra > 0 { :add_tile(line) } else { :remove_tile(line) })
      }
    }
  }

  []
}

fn Snapshot.make(edit self, wanted: Change) {
  @works.apply(wanted)
  column = wall.column(@tick())
  @notes.retain(note => column - wall.kept_columns < note.column < column)
  @notes.push(Note { column, text: words.outcome(@works.city, wanted) })
}

test "a timetable is one step, which leaves it running and labels its column once" {
  timetable = each(Timetable.one_more, :one_fewer, :lattice)
  var state = Snapshot.opening()
  expect Press.timetable(timetable).would_change(state.works.city)
  _ = state.take_step(:press(:timetable(timetable)))
  expect not Press.timetable(timetable).would_change(state.works.city)
  lengths = timetable.lengths.map(length => "{length}").join(" · ")
  expect state.notes == [Note { column: 38, text: "{lengths} tiles" }]
}
