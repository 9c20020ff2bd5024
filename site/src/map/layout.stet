// Where the loops lie on the map, and how their gears mesh.
import ../rules/atlas { Handover, Line }
import ../rules/railway { Railway }
import ./point { Point }

pub const width = 1280.0
pub const height = 790.0

// This is measured between the middles of two neighbouring tracks.
const gap = 96.0

pub table radius(line: Line) -> F64 {
  :western or :central => 92.0
  :island or :harbour  => 122.0
}

const centres = place_loops()

fn place_loops() -> List<Point> {
  var placed: List<Point> = [Point { x: 266.0, y: 237.0 }]
  for index, handover in Handover.all {
    apart = radius(handover.near) + gap + radius(handover.far)
    placed.push(placed[index].toward(F64(atlas.bridge(handover, :centre).near), apart))
  }

  placed
}

pub fn centre(line: Line) -> Point { centres[Int(line)] }

// The degrees that one tile takes up, which are negative on a loop that runs anticlockwise.
pub fn pitch(line: Line, length: F64) -> F64 {
  (if line.is_clockwise { 360.0 } else { -360.0 }) / length
}

// The bearing of one tooth on each loop's gear, such that its teeth meet its neighbour's gaps.
pub fn first_teeth(tracks: Railway) -> List<F64> {
  var teeth: List<F64> = [0.0]
  for index, handover in Handover.all {
    contact = atlas.bridge(handover, :centre)
    teeth_past =
      (F64(contact.near) - teeth[index]) * F64(tracks.track(handover.near).length) / 360.0
    teeth.push(
      F64(contact.far) + (teeth_past + 0.5) * 360.0 / F64(tracks.track(handover.far).length)
    )
  }

  teeth
}
