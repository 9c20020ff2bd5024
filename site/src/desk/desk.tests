import test_tabs { BoundingBox, BrowserTab, css, role, wait }
import ../map/map { is_within, landmarks, open_at, sizes_with_panel_below, window_of }

with test_tabs

// His tin is on the head of a carrier at Ballard Estate.
fn touch_kabirs_tin(tab: BrowserTab) {
  tab.finger_down(css("#map"), 577.0, 557.0)
  tab.finger_up()
}

test "on a phone, touching a tin puts its times on the screen" {
  set_time_limit(120s)
  (width, height) = each((360, 740), (740, 360))
  tab = open_at(width, height, has_touch: true)
  touch_kabirs_tin(tab)
  for time in ["Tick 457", "Tick 493"] {
    expect tab.bounding_boxes(css("b", text: time))
      .any(box => is_within(box, window_of(width, height)))
  }
}

const card = css(".map-card")

// What's wrong with the card that's showing, if the map was at `map_before` until the touch.
fn card_faults(tab: BrowserTab, window: BoundingBox, map_before: BoundingBox) -> List<Text> {
  box = tab.bounding_box(card)
  parts = tab.bounding_boxes(css(".map-card :is(h2, p, small, b, button)"))
  var faults = List<Text>()
  if not is_within(box, window) { faults.push("off screen") }
  if not parts.all(part => is_within(part, box)) { faults.push("cut off") }
  if landmarks(tab).any(landmark => landmark.overlaps(box)) { faults.push("covers the map") }
  if tab.bounding_box(css("#map")) != map_before { faults.push("the map moved") }

  // A line of 14 px text is at least this high.
  if parts.any(part => part.height < 16.0) { faults.push("small text") }
  faults.map(fault => "{fault} at {window.width}×{window.height}")
}

test "wherever the panel is below the map, a touch shows a whole card, clear of a map that stays put" {
  set_time_limit(600s)
  tab = open_at(360, 740, has_touch: each(true, false))

  // This gives the longest name a request to make.
  tab.press_in(role(:button, "Move the handover to Wadala"), "enter")
  var faults = List<Text>()
  for (width, height) in sizes_with_panel_below {
    tab.resize(width, height)
    before = tab.bounding_box(css("#map"))
    tab.tap(role(:button, "Meet the crew at Wadala"))
    wait(1s)
    expect tab.has_text(card, "Move us to")
    faults.append(card_faults(tab, window_of(width, height), before))

    // This tin is on its shelf at Thane, which is on the first screen at every size.
    tab.finger_down(css("#map"), 801.0, 146.0)
    tab.finger_up()
    wait(1s)
    expect tab.has_text(card, "Home again")
    faults.append(card_faults(tab, window_of(width, height), before))
  }

  expect faults == []
}

test "that holds on a scrolled page too, even if the touch makes the panel shorter" {
  set_time_limit(120s)
  (width, height, down) = each((360, 740, 320.0), (740, 360, 280.0), (768, 1024, 540.0))
  tab = open_at(width, height)
  tab.scroll_by(css(".masthead"), 0.0, down)
  wait(1s)
  before = tab.bounding_box(css("#map"))
  expect before.y < 0.0
  tab.finger_down(css("#map"), 1113.0, 661.0)
  tab.finger_up()
  expect tab.has_text(card, "BP 1") and card_faults(tab, window_of(width, height), before) == []
}
