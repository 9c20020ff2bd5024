// The map, in layers from the ground up.
import page { Rect }
import extra/zoomable { Zoom, Zoomable }
import ../desk/desk
import ../following
import ../rules/atlas { Handover, Line, stations }
import ../rules/marks { TinId, tin_count }
import ../taps
import ./buildings { Building, Nameplate, Walkway }
import ./carriers { Carriers }
import ./controls { Hub, Sites }
import ./layout
import ./loops { Gear, Ring, Train }
import ./motion
import ./point { Point }
import ./scenery { Scenery }
import ./tins { Tin }
import ./trail { Spotlight, Trail }

// Tins are small and they move, so a touch picks the nearest that's within this many pixels.
const reach_pixels = 22.0

// A pointer that has moved this many pixels is dragging the map, and not touching a tin.
const drag_pixels = 8.0

// The tin is picked as the pointer comes down, since it will have moved on by the time that lifts.
data Touch { tin: TinId, on_screen: Point }

var touch: Touch? = none

fn press(event: PointerEvent) {
  @touch = tin_near(event).map(tin => Touch { tin, on_screen: screen_point(event) })
}

fn release(event: PointerEvent) {
  begun = @touch.take() else return
  if begun.on_screen.distance(screen_point(event)) >= drag_pixels { return }
  desk.show_tin(begun.tin)
  taps.finish()
}

fn screen_point(event: PointerEvent) -> Point { Point { x: event.client_x, y: event.client_y } }

// The drawing is centred in its element, which may be wider or taller than it.
fn tin_near(event: PointerEvent) -> TinId? {
  scale = min(event.width / layout.width, event.height / layout.height)
  at = Point {
    x: (event.x - event.width / 2.0) / scale + layout.width / 2.0,
    y: (event.y - event.height / 2.0) / scale + layout.height / 2.0,
  }

  distances = motion.tins.map(tin => tin.distance(at) * scale)
  nearest = try distances.min()
  if nearest <= reach_pixels { TinId.of(try distances.find(nearest)) } else { none }
}

var zoom = Zoom()

// Pans to the button that the keyboard has reached, unless it's in view already. One that a pointer
// has pressed must stay where it is, or it would slide out from under the click.
fn reveal_focus() {
  button = page.rect(".map-button:focus-visible") else return
  picture = page.rect(".zoomable-picture") else return
  if is_in_view(button) { return }
  @zoom = Zoom(
    scale: @zoom.scale,
    x: (button.x + button.width / 2.0 - picture.x) / picture.width,
    y: (button.y + button.height / 2.0 - picture.y) / picture.height,
  )

  // The browser scrolls the page toward where the button was.
  Window.scroll_into_view("map-frame")
}

fn is_in_view(button: Rect) -> Bool {
  frame = page.rect(".map") else return false
  is_covered = [".zoomable-buttons", ".map-card"].any(
    selector => page.rect(selector) is some(cover) and cover.overlaps(button)
  )
  not is_covered
    and frame.x <= button.x <= frame.x + frame.width - button.width
    and frame.y <= button.y <= frame.y + frame.height - button.height
}

pub view CityMap() {
  <div id="map-frame" class="map" on.pointerup={release(event)} on.pointercancel={@touch = none}>
    <Zoomable label="Map of Mumbai" zoom={edit @zoom} fills most={4.0} on.focusin={reveal_focus()}>
      <svg
        id="map"
        viewBox="0 0 {layout.width} {layout.height}"
        on.pointerdown={press(event)}
        role="group"
        aria-label="Four railway loops across Mumbai"
      >
        <Scenery/>
        for line in Line.all { <Gear line={line}/> }
        for station in stations key station.index() { <Walkway station={station}/> }
        for line in Line.all { <Ring line={line}/> }
        for line in Line.all { <Hub line={line}/> }
        if following.journey is some(journey) { <Trail journey={journey}/> }
        for line in Line.all { <Train line={line}/> }
        for station in stations key station.index() {
          <Building station={station}/>
          <Nameplate station={station}/>
        }
        for handover in Handover.all { <Sites handover={handover}/> }
        <g class="traffic" aria-hidden="true">
          for station in stations key station.index() { <Carriers station={station}/> }
          for id in 0..tin_count { <Tin id={id}/> }
          if following.journey is some(journey) { <Spotlight journey={journey}/> }
        </g>
      </svg>
    </Zoomable>
  </div>
}
