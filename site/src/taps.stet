// A tap belongs to what the finger came down on. A browser gives its click to whatever is there as
// the finger lifts, and on this page that may have moved or appeared meanwhile.
import browser

data Finger { target: Element, x: F64, y: F64, is_answered: Bool = false }

var finger: Finger? = none

// What's still to be given a click that went astray. If it has left the page, nothing hears that.
var owed: Element? = none

// This tap has had its answer, so its click goes nowhere.
pub fn finish() {
  if edit @finger is some(down) { down.is_answered = true }
}

task listen {
  document.on_pointerdown(event => come_down(event), capture: true)
  document.on_click(event => lift(event), capture: true)
}

// A mouse's click never goes to anything that it wasn't pressed on.
fn come_down(event: browser.PointerEvent) {
  @finger = none
  if event.pointer_type != "mouse" and event.target_element is some(target) {
    @finger = Finger { target, x: event.client_x, y: event.client_y }
  }
}

fn lift(click: browser.PointerEvent) {
  down = @finger.take() else return
  is_from_a_key = click.detail == 0
  if is_from_a_key or not (down.is_answered or has_strayed(click, down)) { return }
  click.prevent_default()
  click.stop_propagation()
  if not down.is_answered { @owed = down.target }
}

// If nothing has changed under the finger, a phone may still move the click to a button that it
// nearly hit.
fn has_strayed(click: browser.PointerEvent, down: Finger) -> Bool {
  not down.target.is_same_node(click.target_element)
    and not down.target.is_same_node(document.element_from_point(down.x, down.y))
}

task give_click {
  run while @owed is some(target)

  _ = await target.dispatch_event(MouseEvent("click", bubbles: true, cancelable: true))
  @owed = none
}
