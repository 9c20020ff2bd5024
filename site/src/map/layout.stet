// Where the loops lie on the map, and how their gears mesh.
import ../rules/atlas { Handover, Landing, Line, Station }
import ../rules/railway { Railway }
import ../rules/route { Slot }
import ./point { Point, degrees }
import ./spots

pub const width = 1280.0
pub const height = 790.0
pub const tin_size = 17.5

// This is measured between the middles of two neighbouring tracks.
const gap = 96.0

pub table radius(line: Line) -> F64 {
  :western or :central => 92.0
  :island or :harbour  => 122.0
}

const centres = place_loops()

fn place_loops() -> List<Point> {
  var placed: List<Point> = [Point { x: 266.0, y: 237.0 }]
  for index, handover in Handover.all {
    apart = radius(handover.near) + gap + radius(handover.far)
    placed.push(placed[index].toward(F64(atlas.bridge(handover, :centre).near), apart))
  }

  placed
}

pub fn centre(line: Line) -> Point { centres[Int(line)] }

// The degrees that one tile takes up, which are negative on a loop that runs anticlockwise.
pub fn pitch(line: Line, length: F64) -> F64 {
  (if line.is_clockwise { 360.0 } else { -360.0 }) / length
}

// The bearing of one tooth on each loop's gear, such that its teeth meet its neighbour's gaps.
pub fn first_teeth(tracks: Railway) -> List<F64> {
  var teeth: List<F64> = [0.0]
  for index, handover in Handover.all {
    contact = atlas.bridge(handover, :centre)
    teeth_past =
      (F64(contact.near) - teeth[index]) * F64(tracks.track(handover.near).length) / 360.0
    teeth.push(
      F64(contact.far) + (teeth_past + 0.5) * 360.0 / F64(tracks.track(handover.far).length)
    )
  }

  teeth
}

// A point at some distance outside a loop's track.
pub fn beside(line: Line, bearing: F64, distance: F64) -> Point {
  centre(line).toward(bearing, radius(line) + distance)
}

pub data Walkway { near: Point, far: Point }

pub fn walkway(station: Station, near_bearing: F64, far_bearing: F64) -> Walkway {
  far = Landing { station, end: :far }
  Walkway {
    near: beside(far.opposite().line(), near_bearing, 26.0),
    far: beside(far.line(), far_bearing, if far.is_door() { 72.0 } else { 26.0 }),
  }
}

// A point part of the way along, and some distance to the right.
fn Walkway.at(self, part: F64, right: F64) -> Point {
  scale = right / @near.distance(@far)
  @near.mixed(@far, part).shifted((@near.y - @far.y) * scale, (@far.x - @near.x) * scale)
}

// Each carrier keeps to a lane, so that none hides another.
pub fn Walkway.lane(self, slot: Slot, part: F64) -> Point {
  @at(part, [-4.0, 7.0, -14.0, 17.0][slot])
}

pub fn building(station: Station, bearing: F64) -> Point {
  beside(Landing { station, end: :near }.line(), bearing, 104.0)
}

pub fn shelf(station: Station, bearing: F64, number: Int) -> Point {
  from_middle = F64(number) - F64(spots.shelf_count(station) - 1) / 2.0
  building(station, bearing).toward(bearing + from_middle * 28.0, 36.0)
}

// Tins wait for the train on one side of a walkway, and for a carrier on the other. They stand in
// threes along the track, since a deeper pile would run into the next loop's.
pub fn pile(line: Line, bearing: F64, is_for_train: Bool, rank: Int) -> Point {
  outward = 29.0 + F64(rank / 3 % 2) * tin_size
  aside = degrees(24.0 + F64(rank % 3 + rank / 6 * 3) * tin_size, radius(line) + outward)
  beside(
    line,
    if is_for_train == line.is_clockwise { bearing + aside } else { bearing - aside },
    outward,
  )
}

pub fn headload(carrier: Point, rank: Int, count: Int) -> Point {
  is_odd_one = rank == count - 1 and rank % 2 == 0
  across = if is_odd_one { 0.0 } else { F64(rank % 2) - 0.5 }
  carrier.shifted(across * tin_size, -30.0 - F64(rank / 2) * 15.0)
}

pub fn seat(line: Line, train_bearing: F64, rank: Int, count: Int) -> Point {
  rows_forward = F64(spots.seat_rows(count) - 1) / 2.0 - F64(rank / 2)
  forward = degrees(rows_forward * tin_size, radius(line))
  bearing = if line.is_clockwise { train_bearing + forward } else { train_bearing - forward }
  beside(line, bearing, if rank % 2 == 0 { 8.0 } else { -8.0 })
}

// These were placed by eye, clear of the shelves, the gears and the "Due at" flags.
pub fn nameplate(station: Station, ends: Walkway) -> Point {
  match station {
    :kitchen(:borivali) => ends.far.shifted(-98.0, -24.0)
    :kitchen(:juhu) => ends.far.shifted(-30.0, -58.0)
    :kitchen(:mulund) => ends.far.shifted(-3.0, -94.0)
    :kitchen(:thane) => ends.far.shifted(20.0, -87.0)
    :kitchen(:vashi) => ends.far.shifted(14.0, -91.0)
    :kitchen(:nerul) => ends.far.shifted(30.0, -48.0)
    :office(:film_city) => ends.far.shifted(112.0, -22.0)
    :office(:worli) => ends.far.shifted(-34.0, 61.0)
    :office(:nariman_point) => ends.far.shifted(-30.0, 86.0)
    :office(:colaba) => ends.far.shifted(86.0, 32.0)
    :office(:ballard_estate) => ends.far.shifted(44.0, 77.0)
    :office(:powai) => ends.far.shifted(-24.0, -83.0)
    :office(:belapur) => ends.far.shifted(14.0, 91.0)
    :handover(:west) => Point { x: 190.0, y: 402.0 }
    :handover(:middle) => Point { x: 668.0, y: 510.0 }
    :handover(:east) => Point { x: 900.0, y: 258.0 }
  }
}
