// The frame that the map is zoomed and panned in, which keeps the keyboard's focus in view.
import page { Rect }
import extra/zoomable { Zoom, Zoomable }
import ../taps

var zoom = Zoom()

// Pans to the button that the keyboard has reached, unless it's in view already. One that a pointer
// has pressed must stay where it is, or it would slide out from under the click.
fn reveal_focus() {
  button = page.rect(".map-button:focus-visible") else return
  picture = page.rect(".zoomable-picture") else return
  if is_in_view(button) { return }
  @zoom = Zoom(
    scale: @zoom.scale,
    x: (button.x + button.width / 2.0 - picture.x) / picture.width,
    y: (button.y + button.height / 2.0 - picture.y) / picture.height,
  )

  // The browser scrolls the page toward where the button was.
  Window.scroll_into_view("map-frame")
}

fn is_in_view(button: Rect) -> Bool {
  frame = page.rect(".map") else return false
  is_covered = [".zoomable-buttons", ".map-card"].any(
    selector => page.rect(selector) is some(cover) and cover.overlaps(button)
  )
  not is_covered
    and frame.x <= button.x <= frame.x + frame.width - button.width
    and frame.y <= button.y <= frame.y + frame.height - button.height
}

pub view MapFrame(children: view()) {
  <div
    id="map-frame"
    class="map"
    on.pointerup={taps.show_picked_tin(event)}
    on.pointercancel={taps.drop_picked_tin()}
  >
    <Zoomable label="Map of Mumbai" zoom={edit @zoom} fills most={4.0} on.focusin={reveal_focus()}>
      children()
    </Zoomable>
  </div>
}
