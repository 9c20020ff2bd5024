// A loop is a ring of enamel tiles on a brass gear, which has a tooth for each tile.
import ../rules/atlas { Line }
import ../running
import ./glide
import ./layout
import ./motion
import ./point { Point, arc, arc_on, degrees }

pub view Gear(line: Line) {
  live teeth = running.now.railway.track(line).length
  live outline = gear_outline(layout.radius(line), @teeth)
  live first_tooth = layout.first_teeth(running.now.railway)[Int(line)]
  live turn = @first_tooth + motion.tiles_along(line) * layout.pitch(line, F64(@teeth))

  <path
    class="gear"
    d={@outline}
    transform="translate({layout.centre(line).svg()}) rotate({@turn})"
  />
}

// The rim with its teeth, and then a round hole under each tooth.
fn gear_outline(track_radius: F64, teeth: Int) -> Text {
  (root, tip, pitch) = (track_radius + 33.0, track_radius + 60.0, 360.0 / F64(teeth))
  half = min(pitch * 0.2, degrees(17.0, root))
  hole_orbit = track_radius * 0.5 + 19.0
  hole = min(track_radius * 0.2 - 12.0, hole_orbit * 2.3 / F64(teeth))
  axle = Point {}
  var rim = "M{axle.toward(-half, root).svg()}", holes = ""
  for tooth in 0..teeth {
    at = F64(tooth) * pitch
    rim.add("L{axle.toward(at - half * 0.4, tip).svg()}L{axle.toward(at + half * 0.4, tip).svg()}")
    rim.add(
      "L{axle.toward(at + half, root).svg()}{arc_on(axle, root, at + half, at + pitch - half)}"
    )
    holes.add("{arc(axle.toward(at, hole_orbit), hole, 0.0, 180.0)}")
    holes.add("{arc_on(axle.toward(at, hole_orbit), hole, 180.0, 360.0)}Z")
  }

  "{rim}Z{holes}"
}

pub view Ring(line: Line) {
  live length = glide.length(line)

  (centre, radius) = (layout.centre(line), layout.radius(line))

  <g class="ring line-{line.name}">
    <circle class="bed" cx={centre.x} cy={centre.y} r={radius}/>
    for tile in 0..@length.ceil().to_int_clamped() {
      <path class="tile" class.pale={tile % 2 == 1} d={tile_arc(line, @length, tile, 0.0, 1.3)}/>
      <path class="glint" d={tile_arc(line, @length, tile, 11.5, 7.0)}/>
    }
    <circle class="sleepers" cx={centre.x} cy={centre.y} r={radius}/>
    <circle class="rail" cx={centre.x} cy={centre.y} r={radius - 4.5}/>
    <circle class="rail" cx={centre.x} cy={centre.y} r={radius + 4.5}/>
  </g>
}

// An arc along one tile, which stops `inset` short of each of its ends.
fn tile_arc(line: Line, length: F64, tile: Int, outward: F64, inset: F64) -> Text {
  (radius, pitch) = (layout.radius(line) + outward, layout.pitch(line, length))
  margin = degrees(inset, radius) / pitch.abs()
  from = F64(tile) + margin
  to = max(from, min(F64(tile + 1), length) - margin)
  arc(layout.centre(line), radius, from * pitch, to * pitch)
}

// It's drawn at the top of a clockwise loop, and then turned and mirrored into place.
pub view Train(line: Line) {
  live half = degrees(motion.train_length(line) / 2.0 + 2.0, layout.radius(line))

  radius = layout.radius(line)
  mirror = if line.is_clockwise { 1 } else { -1 }

  <g
    class="train line-{line.name}"
    transform="translate({layout.centre(line).svg()}) rotate({motion.trains[Int(line)].to_fixed(2)}) scale({mirror} 1)"
  >
    <path class="coach" d={arc(Point {}, radius, -@half - degrees(3.0, radius), @half + 1.0)}/>
    <path class="deck" d={arc(Point {}, radius, -@half, @half)}/>
    <g transform="rotate({@half}) translate(0 {-radius}) rotate(5)">
      <path class="cab" d="M0-19h10q15 1 15 19t-15 19h-10z"/>
      <path class="windscreen" d="M12-12q7 3 7 12t-7 12z"/>
    </g>
  </g>
}
