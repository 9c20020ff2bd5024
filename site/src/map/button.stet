// A button that's drawn on the map.
import ../taps

pub view MapButton(label: Str, children: view(), on.press, is_enabled: Bool = true) {
  fn press() {
    if is_enabled { on.press() }
  }

  <g
    class="map-button"
    role="button"
    tabindex="0"
    aria-label={label}
    aria-disabled={not is_enabled}
    data-tip={label}
    on.pointerdown={taps.reserve(event)}
    on.click={press()}
    on.keydown.enter={press()}
    on.keydown.space.prevent={press()}
  >
    children()
  </g>
}
