// A button that's drawn on the map. A press on it doesn't also pick a tin that's passing.
pub view MapButton(label: Str, children: view(), on.press, is_enabled: Bool = true) {
  fn press() {
    if is_enabled { on.press() }
  }

  <g
    class="map-button"
    role="button"
    tabindex="0"
    aria-label={label}
    aria-disabled={not is_enabled}
    data-tip={label}
    on.pointerdown={event.stop_propagation()}
    on.click={press()}
    on.keydown.enter={press()}
    on.keydown.space.prevent={press()}
  >
    children()
  </g>
}
