// The dabbawalas, in their white caps and kurtas.
import ../rules/atlas { Station }
import ../rules/route { Slot, largest_crew }
import ../running
import ./motion

pub view Carriers(station: Station) {
  live crew = running.now.crew(station)

  <g data-crew={station.index()}>
    for slot in 0..largest_crew {
      // One who has been stood down stays in sight until he has finished his walk.
      is_walking = @crew.carriers[slot].due > running.now.tick
      if slot < @crew.strength or is_walking {
        <Carrier station={station} slot={slot} is_walking={is_walking}/>
      }
    }
  </g>
}

view Carrier(station: Station, slot: Slot, is_walking: Bool) {
  <g class="carrier" transform="translate({motion.carrier_point(station, slot).svg()})">
    <Figure
      stride={if is_walking { motion.stride } else { 0.0 }}
      has_crate={station is :handover(_)}
    />
  </g>
}

// He's drawn round his waist, with one hand up to steady the load.
pub view Figure(stride: F64, has_crate: Bool) {
  legs = "M-2.5 3l{stride.to_fixed(1)} 10M2.5 3l{(-stride).to_fixed(1)} 10"

  <ellipse class="shadow" cy="14" rx="9" ry="3"/>
  <path class="outline" d={legs}/>
  <path class="trousers" d={legs}/>
  <path class="arms" d="M-5-7l-3 9M5-7l5-5-3-8"/>
  <path class="cotton" d="M-6-7q6-4 12 0l1 13h-14z"/>
  <circle class="face" cy="-13" r="4.6"/>
  <path class="cotton" d="M-6-14.5l1-5q5-2 10 0l1 5q-6-2-12 0z"/>
  if has_crate {
    <rect class="crate" x="-17" y="-23" width="34" height="3.5" rx="1"/>
  }
}
