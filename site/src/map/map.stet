// The map, in layers from the ground up.
import page { Rect }
import extra/zoomable { Zoom, Zoomable }
import ../following
import ../rules/atlas { Handover, Line, stations }
import ../rules/marks { tin_count }
import ../taps
import ./buildings { Building, Nameplate, Walkway }
import ./carriers { Carriers }
import ./controls { Hub, Sites }
import ./layout
import ./loops { Gear, Ring, Train }
import ./scenery { Scenery }
import ./tins { Tin }
import ./trail { Spotlight, Trail }

var zoom = Zoom()

// Pans to the button that the keyboard has reached, unless it's in view already. One that a pointer
// has pressed must stay where it is, or it would slide out from under the click.
fn reveal_focus() {
  button = page.rect(".map-button:focus-visible") else return
  picture = page.rect(".zoomable-picture") else return
  if is_in_view(button) { return }
  @zoom = Zoom(
    scale: @zoom.scale,
    x: (button.x + button.width / 2.0 - picture.x) / picture.width,
    y: (button.y + button.height / 2.0 - picture.y) / picture.height,
  )

  // The browser scrolls the page toward where the button was.
  Window.scroll_into_view("map-frame")
}

fn is_in_view(button: Rect) -> Bool {
  frame = page.rect(".map") else return false
  is_covered = [".zoomable-buttons", ".map-card"].any(
    selector => page.rect(selector) is some(cover) and cover.overlaps(button)
  )
  not is_covered
    and frame.x <= button.x <= frame.x + frame.width - button.width
    and frame.y <= button.y <= frame.y + frame.height - button.height
}

pub view CityMap() {
  <div
    id="map-frame"
    class="map"
    on.pointerup={taps.show_picked_tin(event)}
    on.pointercancel={taps.drop_picked_tin()}
  >
    <Zoomable label="Map of Mumbai" zoom={edit @zoom} fills most={4.0} on.focusin={reveal_focus()}>
      <svg
        id="map"
        viewBox="0 0 {layout.width} {layout.height}"
        on.pointerdown={taps.pick_tin(event)}
        role="group"
        aria-label="Four railway loops across Mumbai"
      >
        <Scenery/>
        for line in Line.all { <Gear line={line}/> }
        for station in stations key station.index() { <Walkway station={station}/> }
        for line in Line.all { <Ring line={line}/> }
        for line in Line.all { <Hub line={line}/> }
        if following.journey is some(journey) { <Trail journey={journey}/> }
        for line in Line.all { <Train line={line}/> }
        for station in stations key station.index() {
          <Building station={station}/>
          <Nameplate station={station}/>
        }
        for handover in Handover.all { <Sites handover={handover}/> }
        <g class="traffic" aria-hidden="true">
          for station in stations key station.index() { <Carriers station={station}/> }
          for id in 0..tin_count { <Tin id={id}/> }
          if following.journey is some(journey) { <Spotlight journey={journey}/> }
        </g>
      </svg>
    </Zoomable>
  </div>
}
