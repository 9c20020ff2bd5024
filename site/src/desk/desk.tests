import test_tabs { BoundingBox, BrowserTab, css, role, wait }
import ../map/map { is_within, landmarks, open_at, sizes_with_panel_below, window_of }

with test_tabs

fn touch_tin(tab: BrowserTab, mark: Str) { tab.tap(css(".tin[data-mark='{mark}'] .steel")) }

test "on a phone, touching a tin puts its times on the screen" {
  set_time_limit(120s)
  (width, height) = each((360, 740), (740, 360))
  tab = open_at(width, height, has_touch: true)
  touch_tin(tab, "BE 1")
  for time in ["Tick 457", "Tick 493"] {
    expect tab.bounding_boxes(css("b", text: time))
      .any(box => is_within(box, window_of(width, height)))
  }
}

const card = css(".map-card")

fn card_button(label: Str) -> Text { css(".map-card button", text: label) }

// This waits for the head carrier's advice.
fn touch_station(tab: BrowserTab, name: Str) {
  tab.tap(role(:button, "Meet the crew at {name}"))
  wait(1s)
}

// What's wrong with the card that's showing, if the map was at `map_before` until the touch.
fn card_faults(tab: BrowserTab, window: BoundingBox, map_before: BoundingBox) -> List<Text> {
  box = tab.bounding_box(card)
  parts = tab.bounding_boxes(css(".map-card :is(h2, p, small, b, button)"))
  var faults = List<Text>()
  if not is_within(box, window) { faults.push("off screen") }
  if not parts.all(part => is_within(part, box)) { faults.push("cut off") }
  if landmarks(tab).any(landmark => landmark.overlaps(box)) { faults.push("covers the map") }
  if tab.bounding_box(css("#map")) != map_before { faults.push("the map moved") }

  // A line of 14 px text is at least this high.
  if parts.any(part => part.height < 16.0) { faults.push("small text") }
  faults.map(fault => "{fault} at {window.width}×{window.height}")
}

test "wherever the panel is below the map, a touch shows a whole card, clear of a map that stays put" {
  set_time_limit(600s)
  tab = open_at(360, 740, has_touch: each(true, false))

  // This makes him give the longest kind of advice.
  touch_station(tab, "Worli")
  tab.tap(card_button("Call one back"))
  var faults = List<Text>()
  for (width, height) in sizes_with_panel_below {
    tab.tap("Close the card")
    tab.resize(width, height)
    before = tab.bounding_box(css("#map"))
    touch_station(tab, "Worli")
    expect tab.has_text(card, "Lend us one more carrier")
    faults.append(card_faults(tab, window_of(width, height), before))

    // This tin is on the Central train, which is on the first screen at every size.
    touch_tin(tab, "PO 3")
    wait(1s)
    expect tab.has_text(card, "Home again")
    faults.append(card_faults(tab, window_of(width, height), before))
  }

  expect faults == []
}

test "that holds on a scrolled page too, even if the touch makes the panel shorter" {
  set_time_limit(120s)
  (width, height, down) = each((360, 740, 290.0), (740, 360, 280.0), (768, 1024, 450.0))
  tab = open_at(width, height)
  tab.scroll_by(css(".masthead"), 0.0, down)
  wait(1s)
  before = tab.bounding_box(css("#map"))
  expect before.y < 0.0
  touch_tin(tab, "BE 1")
  expect tab.has_text(card, "Home again")
    and card_faults(tab, window_of(width, height), before) == []
}

test "a finger on a tin at its desk gets the tin, and not the office" {
  set_time_limit(120s)
  tab = open_at(360, 740, has_touch: true)
  touch_tin(tab, "BP 1")
  expect tab.texts(css(".map-card h2")) == ["Charu’s tin, BP 1"]
}

test "on a phone, a finger gets the very tin or name that it's on" {
  set_time_limit(300s)
  tab = open_at(360, 740, has_touch: true)
  var missed = List<Text>()
  for customer in marks.customers {
    touch_tin(tab, customer.mark.code())
    wait(1s)  // Two quick touches would zoom the map.
    if tab.count(card, showing: "{customer.name}’s tin") == 0 { missed.push(customer.name) }
  }

  for name in tab.texts(css(".nameplate")) {
    touch_station(tab, name)
    if tab.count(card, showing: "crew at {name}") == 0 { missed.push(name) }
  }

  expect missed == []
}
