// The places of a simplified Mumbai. A place stands beside its loop at a bearing, which is in
// degrees clockwise from north, as seen from the middle of that loop.

pub type Bearing = Int where 0 <= it < 360

pub const longest_walk = 4

// The ticks that a carrier takes from one end of a station to the other.
pub type Walk = Int where 1 <= it <= longest_walk

// The loops form a chain in this order, and each turns against its neighbours, as gears do.
pub table Line | title: Str | is_clockwise: Bool {
  western      | "Western"  | false
  island       | "Island"   | true
  central      | "Central"  | false
  harbour      | "Harbour"  | true
}

pub table Kitchen | title: Str | line: Line | bearing: Bearing {
  borivali        | "Borivali" | :western   | 335
  juhu            | "Juhu"     | :western   | 262
  mulund          | "Mulund"   | :central   | 355
  thane           | "Thane"    | :central   | 38
  vashi           | "Vashi"    | :harbour   | 25
  nerul           | "Nerul"    | :harbour   | 90
}

pub table Office | title: Str       | code: Str | line: Line | bearing: Bearing {
  film_city      | "Film City"      | "FC"      | :western   | 42
  worli          | "Worli"          | "WO"      | :island    | 272
  nariman_point  | "Nariman Point"  | "NP"      | :island    | 222
  colaba         | "Colaba"         | "CO"      | :island    | 172
  ballard_estate | "Ballard Estate" | "BE"      | :island    | 119
  powai          | "Powai"          | "PO"      | :central   | 312
  belapur        | "Belapur"        | "BP"      | :harbour   | 155
}

pub table Handover | near: Line | far: Line {
  west             | :western   | :island
  middle           | :island    | :central
  east             | :central   | :harbour
}

// Each handover can work from any of three sites. Its two loops curve apart on either side of where
// they touch, so the bridges there take longer to cross.
pub type Site = north | centre | south

pub data Bridge { title: Text, near: Bearing, far: Bearing, walk: Walk }

pub table bridge(handover: Handover, site: Site) -> Bridge {
  :west   | :north  => Bridge { title: "Santacruz", near: 114, far: 354, walk: 3 }
  :west   | :centre => Bridge { title: "Bandra", near: 148, far: 328, walk: 2 }
  :west   | :south  => Bridge { title: "Mahim", near: 192, far: 297, walk: 4 }
  :middle | :north  => Bridge { title: "Kurla", near: 32, far: 272, walk: 3 }
  :middle | :centre => Bridge { title: "Sion", near: 58, far: 238, walk: 2 }
  :middle | :south  => Bridge { title: "Wadala", near: 89, far: 194, walk: 4 }
  :east   | :north  => Bridge { title: "Airoli", near: 76, far: 316, walk: 3 }
  :east   | :centre => Bridge { title: "Mankhurd", near: 110, far: 290, walk: 2 }
  :east   | :south  => Bridge { title: "Trombay", near: 154, far: 259, walk: 4 }
}

// A station is a walkway with a crew of carriers. Its near end is a platform. Its far end is a
// door, or at a handover the platform of the next loop.
pub type Station = kitchen(Kitchen) | office(Office) | handover(Handover)
pub type End = near | far

pub const station_count = 16

pub const stations: List<Station> = Kitchen.all.map(kitchen => Station.kitchen(kitchen))
  + Office.all.map(office => Station.office(office))
  + Handover.all.map(handover => Station.handover(handover))

// The station's position in `stations`.
pub fn Station.index(self) -> Int {
  claim 0 <= result < station_count
  claim stations.get(result) == self

  match self {
    :kitchen(kitchen) => Int(kitchen)
    :office(office) => Kitchen.all.size + Int(office)
    :handover(handover) => Kitchen.all.size + Office.all.size + Int(handover)
  }
}

pub fn End.other(self) -> End {
  if self == :near { :far } else { :near }
}

// One end of one station.
pub data Landing { station: Station, end: End }

pub fn Landing.opposite(self) -> Landing { Landing { station: @station, end: @end.other() } }

pub fn Landing.is_door(self) -> Bool { @end == :far and @station is not :handover(_) }

pub fn Landing.line(self) -> Line {
  match @station {
    :kitchen(kitchen) => kitchen.line
    :office(office) => office.line
    :handover(handover) => if @end == :near { handover.near } else { handover.far }
  }
}

test "each station knows its place in the list" {
  expect stations.size == station_count
  for index, station in stations { expect station.index() == index }
}

test "each handover joins a loop to the next, which turns the other way" {
  for index, handover in Handover.all {
    expect (Int(handover.near), Int(handover.far)) == (index, index + 1)
    expect handover.near.is_clockwise != handover.far.is_clockwise
  }
}
