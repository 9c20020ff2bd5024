// The way ahead of the tin that's being followed, as far as its desk or its kitchen.
import ../following
import ../rules/atlas { Landing, Line }
import ../rules/forecast { Journey, Leg }
import ../rules/marks { customers }
import ../rules/route { Trip }
import ../rules/words
import ../running
import ./glide
import ./layout
import ./motion
import ./point { Point, arc_on }

pub view Trail(journey: Journey) {
  live arrival = following.delivery_due else journey.homecoming()
  live legs = following.legs_ahead.filter(leg => leg.tick < @arrival)
  live path = "M{motion.tins[journey.tin].svg()}{@legs.map(leg => leg_path(leg)).join("")}"

  <g class="trail kitchen-{customers[journey.tin].mark.kitchen.name}">
    <path class="casing" d={@path}/>
    <path class="thread" d={@path}/>
  </g>
}

fn leg_path(leg: Leg) -> Text {
  has_begun = leg.tick <= running.now.tick
  match leg.state.place {
    :carried(to, _) if has_begun => "L{landing_point(to).svg()}"
    :carried(to, _) => "L{landing_point(to.opposite()).svg()}L{landing_point(to).svg()}"
    :riding(line) => {
      // A tin boards where it would get off on its way back.
      trip = leg.state.trip
      entry = Trip { ..trip, is_full: not trip.is_full }.exit(line)
      from = if has_begun { motion.trains[Int(line)] } else { call_bearing(entry, leg.tick) }
      ride_path(line, from, call_bearing(trip.exit(line), leg.until))
    }
    else => ""
  }
}

// It's drawn in two halves, since a ride can be a whole lap and an arc can't.
fn ride_path(line: Line, from: F64, to: F64) -> Text {
  (centre, radius, half) = (layout.centre(line), layout.radius(line), (from + to) / 2.0)
  "L{centre.toward(from, radius).svg()}"
    + arc_on(centre, radius, from, half)
    + arc_on(centre, radius, half, to)
}

// A platform's bearing, plus the whole turns that the train makes before it calls there at `tick`.
fn call_bearing(platform: Landing, tick: Int) -> F64 {
  track = running.now.railway.track(platform.line())
  laps = F64((track.train + tick - running.now.tick) / track.length)
  glide.bearing(platform) + (if platform.line().is_clockwise { laps } else { -1.0 - laps }) * 360.0
}

fn landing_point(landing: Landing) -> Point {
  ends = motion.walkways[landing.station.index()]
  if landing.end == :near { ends.near } else { ends.far }
}

// A flag with the arrival time, a ring round the tin, and what its carrier reads from its lid.
pub view Spotlight(journey: Journey) {
  live goal =
    Trip { mark: customers[journey.tin].mark, is_full: following.delivery_due is not none }.goal()
  live flag = layout.building(@goal.station, glide.bearing(@goal))
  live caption =
    words.call(running.now.tins[journey.tin]) else "{customers[journey.tin].name}’s tin"

  tin = motion.tins[journey.tin]

  // The flag keeps clear of the walkway, where it would hide the tin's arrival.
  is_south = 90.0 <= glide.bearing(@goal) <= 280.0

  <g class="flag">
    <Bubble
      at={@flag}
      is_below={is_south}
      text="Due at tick {following.delivery_due else journey.homecoming()}"
    />
  </g>
  <circle class="halo" r="13" transform="translate({tin.svg()})"/>
  <g class="call"><Bubble at={tin} is_below={tin.y < 50.0} text={@caption}/></g>
}

view Bubble(at: Point, text: Str, is_below: Bool) {
  half = F64(text.char_count()) * 4.0 + 11.0
  x = at.x.clamp(half, layout.width - half) - at.x
  side = if is_below { 1 } else { -1 }

  <g transform="translate({at.svg()})">
    <rect x={x - half} y={side * 35 - 13} width={half * 2.0} height="26" rx="8"/>
    <path class="tail" d="M-6 {side * 23}L0 {side * 14}L6 {side * 23}"/>
    <text x={x} y={side * 35 + 5}>{text}</text>
  </g>
}
