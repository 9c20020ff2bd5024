// Where a tin can be, and the way that its mark says it should go.
import ./atlas { Handover, Kitchen, Landing, Line, Office, Station }
import ./marks { Mark }

pub const largest_crew = 4

// A carrier's position in their crew.
pub type Slot = Int where 0 <= it < largest_crew

pub type Place =
  | home(Kitchen)
  | desk(Office)
  | queued(Landing)  // It's waiting for a carrier.
  | carried(to: Landing, slot: Slot)
  | platform(Landing)  // It's waiting for a train.
  | riding(Line)

// A full tin is bound for its desk, and an empty one for its kitchen.
pub data Trip { mark: Mark, is_full: Bool }

// The platform by the door that the trip starts from.
pub fn Trip.origin(self) -> Landing {
  Landing {
    station: if @is_full { :kitchen(@mark.kitchen) } else { :office(@mark.office) },
    end: :near,
  }
}

// The platform by the door that the trip ends at.
pub fn Trip.goal(self) -> Landing {
  Landing {
    station: if @is_full { :office(@mark.office) } else { :kitchen(@mark.kitchen) },
    end: :near,
  }
}

// This is what a dabbawala reads from a lid: where the tin has to come off this loop's train.
pub fn Trip.exit(self, line: Line) -> Landing {
  goal = @goal()
  if goal.line() == line { return goal }
  if Int(goal.line()) > Int(line) {
    Landing { station: :handover(Handover.all[Int(line)]), end: :near }
  } else {
    Landing { station: :handover(Handover.all[Int(line) - 1]), end: :far }
  }
}

// The moves that remain from a place to the end of the trip, or none if the place is off the
// direct route. It's worked out without `exit`, so that it can judge that.
pub spec fn Trip.moves_left(self, place: Place) -> Int? {
  match place {
    :home(kitchen) => if not @is_full and kitchen == @mark.kitchen { 0 } else { none }
    :desk(office) => if @is_full and office == @mark.office { 0 } else { none }
    :queued(from) => (try @moves_after_crossing(from.opposite())) + 2
    :carried(to, _) => (try @moves_after_crossing(to)) + 1
    :platform(at) => if at.is_door() { none } else { @moves_after_crossing(at) }
    :riding(line) => @moves_from_train(line)
  }
}

spec fn Trip.moves_after_crossing(self, to: Landing) -> Int? {
  if to == @goal().opposite() { return 0 }
  onward = try @moves_from_train(to.line())
  is_forward = to == @origin() or @moves_from_train(to.opposite().line()) == some(onward + 4)
  if is_forward { onward + 1 } else { none }
}

// Changing trains takes four moves, and going from the last train to the door takes three.
spec fn Trip.moves_from_train(self, line: Line) -> Int? {
  (from, here, to) = (Int(@origin().line()), Int(line), Int(@goal().line()))
  if min(from, to) <= here <= max(from, to) { 4 * max(to - here, here - to) + 3 } else { none }
}

pub proof fn exit_is_on_the_way(trip: Trip, line: Line) {
  claim if trip.moves_left(:riding(line)) is some(moves) {
    trip.moves_left(:queued(trip.exit(line))) == some(moves - 1)
  }
}

test "a lunch from Vashi to Film City crosses every handover, and its empty comes back" {
  mark = Mark { kitchen: :vashi, office: :film_city, desk: 1 }
  (lunch, empty) = (Trip { mark, is_full: true }, Trip { mark, is_full: false })
  expect Line.all.map(line => lunch.exit(line).station)
    == [:office(:film_city), :handover(:west), :handover(:middle), :handover(:east)]
  expect Line.all.map(line => empty.exit(line).station)
    == [:handover(:west), :handover(:middle), :handover(:east), :kitchen(:vashi)]
}
