// The timetables that the panel offers. Each is a length for every loop, in the order of `Line`.
import ./atlas { Line }
import ./railway { Railway }

pub table Timetable | title: Str  | lengths: [Int; 4] {
  smooth            | "Smooth"    | [8, 12, 8, 12]
  one_more          | "One more"  | [8, 13, 8, 12]
  one_fewer         | "One fewer" | [8, 11, 8, 12]
  lattice           | "Lattice"   | [13, 13, 13, 11]
}

pub fn Timetable.is_running(self, tracks: Railway) -> Bool {
  Line.all.all(line => tracks.track(line).length == @lengths[Int(line)])
}
