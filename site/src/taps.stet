// Who gets a tap, and why. It's settled as the pointer comes down, since by the time that it lifts
// a tin may have moved, the wall may have slid, and the card or a notice may have appeared.
//
// 1. A tap that begins on one of the map's buttons or buildings is theirs, however near a tin is.
//    Tins are drawn on top, so one that's over them at that moment is what the tap begins on.
// 2. Any other tap on the map goes to the nearest tin in reach, unless it turns into a drag. That's
//    all that it does, so the click that follows it is swallowed.
// 3. Every other tap is an ordinary click on what it began on. A browser gives a finger's click to
//    whatever is there as it lifts, so one that strays is passed back.
import browser
import ./desk/desk
import ./map/layout
import ./map/motion
import ./map/point { Point }
import ./rules/marks { TinId }

// Tins are small and they move, so a tap picks the nearest that's within this many pixels.
const reach_pixels = 22.0

// A pointer that has moved this many pixels is dragging the map, and not tapping a tin.
const drag_pixels = 8.0

data Tap {
  on_screen: Point = Point {},

  // What a finger or a pen came down on, until its click comes. A mouse's click never strays.
  target: Element? = none,

  // The tin that it picked, until the pointer lifts.
  tin: TinId? = none,
  has_shown_tin: Bool = false,
}

var tap = Tap {}

// These hear each event before anything on the page does.
task listen {
  document.on_pointerdown(event => begin(event), capture: true)
  document.on_click(event => direct_click(event), capture: true)
}

fn begin(event: browser.PointerEvent) {
  // A second finger doesn't make the first let go of its tin, unless it too reaches `pick_tin`.
  if @tap.tin is not none and not event.is_primary { return }
  @tap = Tap {
    on_screen: Point { x: event.client_x, y: event.client_y },
    target: if event.pointer_type == "mouse" { none } else { event.target_element },
  }
}

// 1. The map's buttons and buildings

// The map never hears of this pointer, so it neither picks a tin nor begins a drag.
pub fn reserve(event: PointerEvent) { event.stop_propagation() }

// 2. Tins

pub fn pick_tin(event: PointerEvent) {
  @tap.tin = tin_near(event)
  @tap.on_screen = screen_point(event)
}

pub fn show_picked_tin(event: PointerEvent) {
  tin = @tap.tin.take() else return
  if @tap.on_screen.distance(screen_point(event)) >= drag_pixels { return }
  desk.show_tin(tin)
  @tap.has_shown_tin = true
}

pub fn drop_picked_tin() { @tap.tin = none }

fn screen_point(event: PointerEvent) -> Point { Point { x: event.client_x, y: event.client_y } }

// The event is the map's. The drawing is centred in its element, which may be wider or taller.
fn tin_near(event: PointerEvent) -> TinId? {
  scale = min(event.width / layout.width, event.height / layout.height)
  at = Point {
    x: (event.x - event.width / 2.0) / scale + layout.width / 2.0,
    y: (event.y - event.height / 2.0) / scale + layout.height / 2.0,
  }

  distances = motion.tins.map(tin => tin.distance(at) * scale)
  nearest = try distances.min()
  if nearest <= reach_pixels { TinId.of(try distances.find(nearest)) } else { none }
}

// 3. Clicks

// Only a tap's first click is directed, since a label follows that with another on its field.
fn direct_click(click: browser.PointerEvent) {
  target = @tap.target.take() else return
  is_from_a_key = click.detail == 0
  if is_from_a_key { return }
  if @tap.has_shown_tin {
    swallow(click)
  } else if has_strayed(click, target) {
    swallow(click)
    @owed_a_click = target
  }
}

fn swallow(click: browser.PointerEvent) {
  click.prevent_default()
  click.stop_propagation()
}

// If nothing has changed under the finger, a phone may still move the click to a button that it
// nearly hit.
fn has_strayed(click: browser.PointerEvent, target: Element) -> Bool {
  not target.is_same_node(click.target_element)
    and not target.is_same_node(document.element_from_point(@tap.on_screen.x, @tap.on_screen.y))
}

// If it has left the page, nothing hears its click.
var owed_a_click: Element? = none

task pass_click_back {
  run while @owed_a_click is some(target)

  _ = await target.dispatch_event(MouseEvent("click", bubbles: true, cancelable: true))
  @owed_a_click = none
}
