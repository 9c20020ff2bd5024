import test_tabs { BoundingBox, BrowserTab, css, wait }
import ../helpers {
  card, hidden_when_focused, is_within, landmarks, open_paused, press_start_again,
  sizes_with_panel_below, touch_station, touch_tin, window_of,
}

with test_tabs

test "on a phone, touching a tin puts its times on the screen" {
  set_time_limit(120s)
  (width, height) = each((360, 740), (740, 360))
  tab = open_paused(size: (width, height), has_touch: true)
  touch_tin(tab, "BE 1")
  for time in ["Tick 457", "Tick 493"] {
    expect tab.bounding_boxes(css("b", text: time))
      .any(box => is_within(box, window_of(width, height)))
  }
}

fn card_button(label: Str) -> Text { css(".map-card button", text: label) }

// What's wrong with the card that's showing, if the map was at `map_before` until the touch.
fn card_faults(tab: BrowserTab, window: BoundingBox, map_before: BoundingBox) -> List<Text> {
  box = tab.bounding_box(card)
  parts = tab.bounding_boxes(css(".map-card :is(h2, p, small, b, button)"))
  var faults = List<Text>()
  if not is_within(box, window) { faults.push("off screen") }
  if not parts.all(part => is_within(part, box)) { faults.push("cut off") }
  if landmarks(tab).any(landmark => landmark.overlaps(box)) { faults.push("covers the map") }
  if tab.bounding_box(css("#map")) != map_before { faults.push("the map moved") }

  // A line of 14 px text is at least this high.
  if parts.any(part => part.height < 16.0) { faults.push("small text") }
  faults.map(fault => "{fault} at {window.width}×{window.height}")
}

test "wherever the panel is below the map, a touch shows a whole card, clear of a map that stays put" {
  set_time_limit(600s)
  tab = open_paused(size: (360, 740), has_touch: each(true, false))

  // This makes him give the longest kind of advice.
  touch_station(tab, "Worli")
  tab.tap(card_button("Call one back"))
  var faults = List<Text>()
  for (width, height) in sizes_with_panel_below {
    tab.tap("Close the card")
    tab.resize(width, height)
    before = tab.bounding_box(css("#map"))
    touch_station(tab, "Worli")
    expect tab.has_text(card, "Lend us one more carrier")
    faults.append(card_faults(tab, window_of(width, height), before))

    // This tin is on the Central train, which is on the first screen at every size.
    touch_tin(tab, "PO 3")
    wait(1s)
    expect tab.has_text(card, "Home again")
    faults.append(card_faults(tab, window_of(width, height), before))
  }

  expect faults == []
}

test "on a scrolled page, a touch shows a whole card and the map stays put, even if the panel shrinks" {
  set_time_limit(120s)
  (width, height, down) = each((360, 740, 290.0), (740, 360, 280.0), (768, 1024, 450.0))
  tab = open_paused(size: (width, height))
  tab.scroll_by(css(".masthead"), 0.0, down)
  wait(1s)
  before = tab.bounding_box(css("#map"))
  expect before.y < 0.0
  touch_tin(tab, "BE 1")
  expect tab.has_text(card, "Home again")
    and card_faults(tab, window_of(width, height), before) == []
}

fn card_times(tab: BrowserTab) -> List<Text> {
  tab.texts(css(".map-card .promise > :nth-child(-n + 2)"))
}

test "a tin's card gives its customer, mark and times, and leads to its legs" {
  set_time_limit(120s)
  (width, height) = each((360, 740), (740, 360))
  tab = open_paused(size: (width, height), has_touch: true)
  touch_tin(tab, "BE 1")
  expect tab.bounding_box(css(".masthead")).y == 0.0 and tab.is_visible("Kabir’s tin, BE 1")
  expect card_times(tab) == ["At the desk", "Tick 457", "Home again", "Tick 493"]
  tab.tap("Full panel")
  wait(1s)
  expect is_within(tab.bounding_box(css(".legs")), window_of(width, height))
  expect tab.count(card) == 0 and tab.is_focused(css(".desk"))
}

test "a tin's card keeps up with a change and with another tin, and goes when you start again" {
  set_time_limit(120s)
  tab = open_paused(size: (360, 740), has_touch: true)
  for control in ["Tins", "Follow Ekta’s tin, BP 3"] { tab.click(control) }
  expect is_within(tab.bounding_box(card), window_of(360, 740))
  expect card_times(tab) == ["At the desk", "Tick 478", "Home again", "Tick 500"]
  for control in ["Timetable", "Lengthen the Harbour loop"] { tab.click(control) }
  expect card_times(tab) == ["At the desk", "Tick 480", "Home again", "Tick 504"]
  for control in ["Full panel", "Stop following", "Follow Pranav’s tin, FC 1"] {
    tab.click(control)
  }

  // The extra Harbour tile has delayed him too.
  expect card_times(tab) == ["Home again", "Tick 503"]
  press_start_again(tab)
  expect tab.count(card) == 0
  tab.click("Crews")
  expect tab.count(card) == 0
}

test "an empty tin's card only says when it's home" {
  set_time_limit(120s)
  tab = open_paused(size: (360, 740), has_touch: true)
  touch_tin(tab, "FC 1")
  expect tab.is_visible("Pranav’s tin, FC 1") and card_times(tab) == ["Home again", "Tick 497"]
}

test "a station's card gives its head carrier's advice, and lends and calls back" {
  set_time_limit(120s)
  tab = open_paused(size: (360, 740), has_touch: true)
  touch_station(tab, "Vashi")
  expect tab.texts(css(".map-card :is(h2, p, small, b)")) == [
    "Baban’s crew at Vashi",
    "“Lend us one more carrier, and the city gets about 2% more lunches.”",
    "His advice rests on a 1,440-tick trial.",
    "1 on duty",
  ]
  expect tab.is_disabled(card_button("Call one back"))
  tab.tap(card_button("Lend a carrier"))
  expect tab.texts(css(".map-card :is(p, b)")) == ["He’s counting the trains…", "2 on duty"]
  wait(1s)
  expect tab.texts(css(".map-card p")) == ["“We have it in hand. Leave us as we are.”"]
  tab.press_in(card_button("Call one back"), "enter")
  expect tab.is_visible("1 on duty") and tab.bounding_box(css(".masthead")).y == 0.0
}

test "closing the card leaves its tin followed, and another touch brings it back" {
  set_time_limit(120s)
  tab = open_paused(size: (360, 740), has_touch: true)
  touch_tin(tab, "BE 1")
  tab.tap("Close the card")
  expect tab.count(card) == 0 and tab.count(css(".trail")) == 1
  wait(1s)
  touch_tin(tab, "BE 1")
  expect tab.is_visible(card)
}

test "no card shows while the panel is beside the map" {
  set_time_limit(120s)
  tab = open_paused(size: (1440, 900))
  touch_station(tab, "Borivali")
  for (width, height, has_card) in [
    (1440, 900, false), (960, 560, false), (959, 560, true), (960, 559, true),
  ] {
    tab.resize(width, height)
    expect tab.is_visible(card) == has_card
  }
}

test "on a zoomed map, the card never hides the button that has the focus" {
  set_time_limit(300s)
  tab = open_paused(size: (740, 360))
  touch_station(tab, "Vashi")
  tab.click("Zoom in")
  expect hidden_when_focused(tab, window_of(740, 360), card) == []
}

table Move    | selector: Str {
  open_vashi  | "#map [aria-label='Meet the crew at Vashi']"
  open_worli  | "#map [aria-label='Meet the crew at Worli']"
  follow_tile | "#tile-454-0"
  lay_tile    | "#map [aria-label='Add a tile to the Harbour loop']"
  lend        | ".map-card .primary:enabled"
  call_back   | ".desk .lending .primary + :enabled"
  choose_crew | ".roster > :first-child"
  step        | ".play + button"
}

fn does_card_agree(tab: BrowserTab) -> Bool {
  if tab.count(card) == 0 { return true }
  title = tab.texts(css(".desk h2"))[0]
  on_duty = tab.texts(css(".tally > :first-child dd")).map(count => "{count} on duty")
  tab.texts(css(".map-card h2"))[0].starts_with(title)
    and tab.texts(css(".staffing b")) == on_duty
    and [".advice", ".promise b"].all(
      part => tab.texts(css(".map-card {part}")) == tab.texts(css(".desk {part}"))
    )
}

test "the card and the panel agree, whatever is pressed after whatever else" {
  set_time_limit(600s)
  tab = open_paused(size: (360, 740))
  tab.set_frame_rate(2)
  for first in Move.all {
    for second in Move.all {
      for move in [first, second] {
        if tab.count(css(move.selector)) == 1 { tab.press_in(css(move.selector), "enter") }
        expect does_card_agree(tab)
      }
    }

    wait(1s)
    expect tab.is_visible(card) and does_card_agree(tab)
  }
}
