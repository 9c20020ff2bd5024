// The map, in layers from the ground up.
import ../rules/atlas { Line }
import ./layout
import ./loops { Gear, Ring, Train }
import ./scenery { Scenery }

pub view CityMap() {
  <div class="map">
    <svg
      id="map"
      viewBox="0 0 {layout.width} {layout.height}"
      role="group"
      aria-label="Four railway loops across Mumbai"
    >
      <Scenery/>
      for line in Line.all { <Gear line={line}/> }
      for line in Line.all { <Ring line={line}/> }
      for line in Line.all { <Train line={line}/> }
    </svg>
  </div>
}
