// Kitchens, offices and the walkways of every station.
import ../desk/desk
import ../rules/atlas { Landing, Station }
import ../rules/words
import ../running
import ../taps
import ./button { MapButton }
import ./layout
import ./motion
import ./spots

pub view Walkway(station: Station) {
  live ends = motion.walkways[station.index()]

  line = "M{@ends.near.svg()}L{@ends.far.svg()}"

  <path class="kerb" d={line}/>
  <path class="paving" d={line}/>
  <path class="planks" d={line}/>
}

pub view Building(station: Station) {
  live bearing = F64(running.now.railway.bearing(Landing { station, end: :near }))

  at = layout.building(station, @bearing)

  for number in 0..spots.shelf_count(station) {
    shelf = layout.shelf(station, @bearing, number)
    <circle class="shelf" cx={shelf.x} cy={shelf.y} r="4"/>
  }
  <g
    class="building"
    role="presentation"
    transform="translate({at.svg()})"
    on.pointerdown={taps.reserve(event)}
    on.click={desk.show_station(station)}
  >
    match station {
      :kitchen(kitchen) => {
        <circle class="kitchen kitchen-{kitchen.name}" r="25"/>
        <path class="pot" d="M-13-1h26v3h-2q3 14-11 14t-11-14h-2z"/>
        <path class="steam" d="M-6-6q-3-3 0-5t0-5M0-6q-3-3 0-6t0-6M6-6q-3-3 0-5t0-5"/>
      }
      :office(office) => {
        <circle class="office" r="25"/>
        <path class="skyline" d="M-14-2v-8h6v-4h5v-3l3-4 3 4v6h5v-3h6v12z"/>
        <text class="code" y="14">{office.code}</text>
      }
      :handover(_) => {}
    }
  </g>
}

pub view Nameplate(station: Station) {
  live title = words.station_title(running.now.railway, station)
  live at = layout.nameplate(station, motion.walkways[station.index()])

  width = F64(@title.size) * 7.6 + 20.0

  if station is :handover(_) {
    ends = motion.walkways[station.index()]
    middle = ends.near.mixed(ends.far, 0.5)
    <path class="leader" d="M{@at.svg()}L{middle.mixed(@at, 14.0 / middle.distance(@at)).svg()}"/>
  }
  <MapButton label="Meet the crew at {@title}" on.press={desk.show_station(station)}>
    <g
      class="nameplate"
      class.handover={station is :handover(_)}
      class.is-open={desk.open_station == station}
      transform="translate({@at.svg()})"
    >
      <rect x={-width / 2.0} y="-12" width={width} height="24" rx="12"/>
      <text y="5">{@title}</text>
    </g>
  </MapButton>
}
