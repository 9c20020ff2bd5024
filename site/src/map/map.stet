// The map, in layers from the ground up.
import ../desk/desk
import ../following
import ../rules/atlas { Handover, Line, stations }
import ../rules/marks { tin_count }
import ./carriers { Carriers }
import ./controls { Hub, Sites }
import ./layout
import ./loops { Gear, Ring, Train }
import ./motion
import ./point { Point }
import ./trail { Spotlight, Trail }
import ./scenery { Scenery }
import ./buildings { Building, Nameplate, Walkway }
import ./tins { Tin }

// Tins are small and they move, so a touch picks the nearest that's within this distance.
const reach = 26.0

// The drawing is centred in its element, which may be wider or taller than it.
fn touch(event: PointerEvent) {
  scale = min(event.width / layout.width, event.height / layout.height)
  at = Point {
    x: (event.x - event.width / 2.0) / scale + layout.width / 2.0,
    y: (event.y - event.height / 2.0) / scale + layout.height / 2.0,
  }

  distances = motion.tins.map(tin => tin.distance(at))
  nearest = distances.min() else return
  if nearest <= reach and distances.find(nearest) is some(id) { desk.show_tin(id) }
}

pub view CityMap() {
  <div class="map">
    <svg
      id="map"
      viewBox="0 0 {layout.width} {layout.height}"
      on.pointerdown={touch(event)}
      role="group"
      aria-label="Four railway loops across Mumbai"
    >
      <Scenery/>
      for line in Line.all { <Gear line={line}/> }
      for station in stations key station.index() { <Walkway station={station}/> }
      for line in Line.all { <Ring line={line}/> }
      for line in Line.all { <Hub line={line}/> }
      if following.journey is some(journey) { <Trail journey={journey}/> }
      for line in Line.all { <Train line={line}/> }
      for station in stations key station.index() {
        <Building station={station}/>
        <Nameplate station={station}/>
      }
      for handover in Handover.all { <Sites handover={handover}/> }
      <g class="traffic" aria-hidden="true">
        for station in stations key station.index() { <Carriers station={station}/> }
        for id in 0..tin_count { <Tin id={id}/> }
        if following.journey is some(journey) { <Spotlight journey={journey}/> }
      </g>
    </svg>
  </div>
}
