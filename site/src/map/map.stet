// The map, in layers from the ground up.
import ../following
import ../rules/atlas { Handover, Line, stations }
import ../rules/marks { tin_count }
import ../taps
import ./buildings { Building, Nameplate, Walkway }
import ./carriers { Carriers }
import ./controls { Hub, Sites }
import ./frame { MapFrame }
import ./layout
import ./loops { Gear, Ring, Train }
import ./scenery { Scenery }
import ./tins { Tin }
import ./trail { Spotlight, Trail }

pub view CityMap() {
  <MapFrame>
    <svg
      id="map"
      viewBox="0 0 {layout.width} {layout.height}"
      on.pointerdown={taps.pick_tin(event)}
      role="group"
      aria-label="Four railway loops across Mumbai"
    >
      <Scenery/>
      for line in Line.all { <Gear line={line}/> }
      for station in stations key station.index() { <Walkway station={station}/> }
      for line in Line.all { <Ring line={line}/> }
      for line in Line.all { <Hub line={line}/> }
      if following.journey is some(journey) { <Trail journey={journey}/> }
      for line in Line.all { <Train line={line}/> }
      for station in stations key station.index() {
        <Building station={station}/>
        <Nameplate station={station}/>
      }
      for handover in Handover.all { <Sites handover={handover}/> }
      <g class="traffic" aria-hidden="true">
        for station in stations key station.index() { <Carriers station={station}/> }
        for id in 0..tin_count { <Tin id={id}/> }
        if following.journey is some(journey) { <Spotlight journey={journey}/> }
      </g>
    </svg>
  </MapFrame>
}
