import test_tabs { BoundingBox, BrowserTab, css, open_tab, role, wait }
import ../helpers {
  hidden_when_focused, is_within, landmarks, lengths, open_paused, press_start_again, run_to,
  sizes_with_panel_below, sizes_with_panel_beside, step_by, tick_of, window_of,
}

with test_tabs

fn touch_tin(tab: BrowserTab, mark: Str) { tab.tap(css(".tin[data-mark='{mark}'] .steel")) }

test "on a phone, touching a tin puts its times on the screen" {
  set_time_limit(120s)
  (width, height) = each((360, 740), (740, 360))
  tab = open_paused(size: (width, height), has_touch: true)
  touch_tin(tab, "BE 1")
  for time in ["Tick 457", "Tick 493"] {
    expect tab.bounding_boxes(css("b", text: time))
      .any(box => is_within(box, window_of(width, height)))
  }
}

const card = css(".map-card")

fn card_button(label: Str) -> Text { css(".map-card button", text: label) }

// This waits for the head carrier's advice.
fn touch_station(tab: BrowserTab, name: Str) {
  tab.tap(role(:button, "Meet the crew at {name}"))
  wait(1s)
}

// What's wrong with the card that's showing, if the map was at `map_before` until the touch.
fn card_faults(tab: BrowserTab, window: BoundingBox, map_before: BoundingBox) -> List<Text> {
  box = tab.bounding_box(card)
  parts = tab.bounding_boxes(css(".map-card :is(h2, p, small, b, button)"))
  var faults = List<Text>()
  if not is_within(box, window) { faults.push("off screen") }
  if not parts.all(part => is_within(part, box)) { faults.push("cut off") }
  if landmarks(tab).any(landmark => landmark.overlaps(box)) { faults.push("covers the map") }
  if tab.bounding_box(css("#map")) != map_before { faults.push("the map moved") }

  // A line of 14 px text is at least this high.
  if parts.any(part => part.height < 16.0) { faults.push("small text") }
  faults.map(fault => "{fault} at {window.width}×{window.height}")
}

test "wherever the panel is below the map, a touch shows a whole card, clear of a map that stays put" {
  set_time_limit(600s)
  tab = open_paused(size: (360, 740), has_touch: each(true, false))

  // This makes him give the longest kind of advice.
  touch_station(tab, "Worli")
  tab.tap(card_button("Call one back"))
  var faults = List<Text>()
  for (width, height) in sizes_with_panel_below {
    tab.tap("Close the card")
    tab.resize(width, height)
    before = tab.bounding_box(css("#map"))
    touch_station(tab, "Worli")
    expect tab.has_text(card, "Lend us one more carrier")
    faults.append(card_faults(tab, window_of(width, height), before))

    // This tin is on the Central train, which is on the first screen at every size.
    touch_tin(tab, "PO 3")
    wait(1s)
    expect tab.has_text(card, "Home again")
    faults.append(card_faults(tab, window_of(width, height), before))
  }

  expect faults == []
}

test "that holds on a scrolled page too, even if the touch makes the panel shorter" {
  set_time_limit(120s)
  (width, height, down) = each((360, 740, 290.0), (740, 360, 280.0), (768, 1024, 450.0))
  tab = open_paused(size: (width, height))
  tab.scroll_by(css(".masthead"), 0.0, down)
  wait(1s)
  before = tab.bounding_box(css("#map"))
  expect before.y < 0.0
  touch_tin(tab, "BE 1")
  expect tab.has_text(card, "Home again")
    and card_faults(tab, window_of(width, height), before) == []
}

test "a finger on a tin at its desk gets the tin, and not the office" {
  set_time_limit(120s)
  tab = open_paused(size: (360, 740), has_touch: true)
  touch_tin(tab, "BP 1")
  expect tab.texts(css(".map-card h2")) == ["Charu’s tin, BP 1"]
}

test "on a phone, a finger gets the very tin or name that it's on" {
  set_time_limit(300s)
  tab = open_paused(size: (360, 740), has_touch: true)
  var missed = List<Text>()
  for customer in marks.customers {
    touch_tin(tab, customer.mark.code())
    wait(1s)  // Two quick touches would zoom the map.
    if tab.count(card, showing: "{customer.name}’s tin") == 0 { missed.push(customer.name) }
  }

  for name in tab.texts(css(".nameplate")) {
    touch_station(tab, name)
    if tab.count(card, showing: "crew at {name}") == 0 { missed.push(name) }
  }

  expect missed == []
}

fn card_times(tab: BrowserTab) -> List<Text> {
  tab.texts(css(".map-card .promise > :nth-child(-n + 2)"))
}

fn middle(box: BoundingBox) -> (F64, F64) { (box.x + box.width / 2.0, box.y + box.height / 2.0) }

fn middle_of_tin(tab: BrowserTab, mark: Str) -> (F64, F64) {
  middle(tab.bounding_box(css(".tin[data-mark='{mark}'] .steel")))
}

// Holds a finger on a point of the screen. The page has to be at its top.
fn hold_finger(tab: BrowserTab, at: (F64, F64), time: Duration) {
  tab.finger_down(css(".clockwork"), at.0, at.1)
  wait(time)
  tab.finger_up()
  wait(1s)
}

// Drags a zoomed map until a tin is at a point of the screen.
fn drag_tin_to(tab: BrowserTab, mark: Str, x: F64, y: F64) {
  for attempt in 0..10 {
    (from_x, from_y) = middle_of_tin(tab, mark)
    if from_x.is_near(x, 2.0) and from_y.is_near(y, 2.0) { return }
    (across, down) = ((x - from_x).clamp(-220.0, 220.0), (y - from_y).clamp(-100.0, 100.0))

    // A drag can't begin on a button, so each begins somewhere else.
    grip = 500.0 - F64(attempt) * 20.0
    tab.point_at(css(".clockwork"), grip, 250.0)
    tab.pointer_down()
    tab.point_at(css(".clockwork"), grip + 20.0, 250.0)
    tab.point_at(css(".clockwork"), grip + across, 250.0 + down)
    wait(500ms)
    tab.pointer_up()
    wait(1s)
  }

  panic("the map doesn't go that far")
}

// The card's title and ticks, and how far the page has scrolled.
fn answer(tab: BrowserTab) -> (List<Text>, F64) {
  (tab.texts(css(".map-card :is(h2, .promise b)")), -tab.bounding_box(css(".masthead")).y)
}

fn zoomed_sideways() -> BrowserTab {
  tab = open_paused(size: (740, 360), has_touch: true)
  tab.tap("Zoom in")
  wait(1s)
  tab
}

test "a tap on a tin doesn't press Full panel, which appears under the finger" {
  set_time_limit(120s)
  tab = zoomed_sideways()
  drag_tin_to(tab, "BE 1", 195.0, 245.0)
  hold_finger(tab, middle_of_tin(tab, "BE 1"), 50ms)
  expect answer(tab) == (["Kabir’s tin, BE 1", "Tick 457", "Tick 493"], 0.0)
}

test "nor does it press Close, when that appears under the finger" {
  set_time_limit(120s)
  tab = zoomed_sideways()
  step_by(tab, 3)
  hold_finger(tab, middle_of_tin(tab, "BE 4"), 50ms)
  expect answer(tab) == (["Nikhil’s tin, BE 4", "Tick 482", "Tick 521"], 0.0)
}

test "nor does it open the kitchen that the tin leaves while the finger is down" {
  set_time_limit(120s)
  tab = open_paused(size: (360, 740), has_touch: true)
  step_by(tab, 499 - 456)
  tab.press("p")
  wait(600ms)
  hold_finger(tab, middle_of_tin(tab, "BP 2"), 100ms)
  expect answer(tab) == (["Dinesh’s tin, BP 2", "Tick 514", "Tick 536"], 0.0)
}

// What a tap did to the card and the railway. The page is then put back as it was.
fn outcome_of_tap(tab: BrowserTab, at: (F64, F64), steps_meanwhile: Int) -> Text {
  tick = tick_of(tab)
  tab.finger_down(css(".clockwork"), at.0, at.1)
  step_by(tab, steps_meanwhile)
  tab.finger_up()
  wait(1s)
  outcome = "{tab.texts(css(".map-card h2, .nameplate.handover")).join(", ")}, {lengths(tab)}"
  if tab.count(card) > 0 { tab.press_in("Close the card", "enter") }
  tab.press("u")
  while tick_of(tab) > tick { tab.press("b") }
  outcome
}

test "whatever moves under a finger, its tap does just what it would on a still page" {
  set_time_limit(600s)
  tab = open_paused(size: (360, 740), has_touch: true)
  tab.set_frame_rate(4)

  // In the next tick tins come and go, and the wall slides a column.
  run_to(tab, 503)
  before = tab.bounding_boxes(css(".steel"))
  step_by(tab, 1)
  after = tab.bounding_boxes(css(".steel"))
  tab.press("b")
  fixtures = tab.bounding_boxes(css(".building, .map-button"))
  left_or_reached =
    before.filter(box => not after.has(box)) + after.filter(box => not before.has(box))
  tiles = tab.bounding_boxes(css(".tessera"))
  var strays = List<Text>()
  for box in left_or_reached.filter(box => fixtures.any(it => it.overlaps(box))) + tiles[100..112] {
    (still, moving) = (outcome_of_tap(tab, middle(box), 0), outcome_of_tap(tab, middle(box), 1))
    if moving != still { strays.push("{moving} in place of {still}") }
  }

  expect strays == []

  // The first column leaves the page, and a tap on it doesn't go to the one that takes its place.
  expect outcome_of_tap(tab, middle(tiles[0]), 1) == "Bandra, Sion, Airoli, 8 · 12 · 8 · 12"
}

test "a tin that passes over a button doesn't take the tap that was on the button" {
  set_time_limit(300s)
  tab = open_paused(size: (360, 740), has_touch: true)
  tab.set_frame_rate(4)
  var crossings = 0
  for _ in 0..24 {
    before = tab.bounding_boxes(css(".steel"))
    step_by(tab, 1)
    after = tab.bounding_boxes(css(".steel"))
    tab.press("b")
    fixtures = tab.bounding_boxes(css(".building, .map-button"))
    for box in after {
      (x, y) = middle(box)
      point = BoundingBox { x, y, width: 0.1, height: 0.1 }
      if before.any(it => it.overlaps(box)) or not fixtures.any(it => it.overlaps(point)) {
        continue
      }

      expect outcome_of_tap(tab, (x, y), 1) == outcome_of_tap(tab, (x, y), 0)
      crossings += 1
    }

    step_by(tab, 1)
  }

  expect crossings > 0
}

test "whichever of the card's buttons appears under it, the tap that opened the card is over" {
  set_time_limit(300s)
  tab = zoomed_sideways()
  tab.tap("Zoom in")
  wait(1s)
  drag_tin_to(tab, "PO 3", 400.0, 245.0)
  hold_finger(tab, (400.0, 245.0), 50ms)
  for box in tab.bounding_boxes(css(".map-card button")) {
    (x, y) = middle(box)

    // A finger that's a little way off a tin picks it too.
    for miss in [0.0, 20.0] {
      drag_tin_to(tab, "PO 3", x + miss, y)
      tab.tap("Close the card")
      wait(1s)
      hold_finger(tab, (x, y), 50ms)
      expect tab.count(card, showing: "Home again") == 1 and answer(tab).1 == 0.0
    }
  }
}

test "a notice that appears under a finger isn't pressed as it lifts" {
  set_time_limit(120s)
  tab = open_paused(size: (360, 740), has_touch: true)
  open_tab("/").click("Step")
  step_by(tab, 1)
  wait(1s)
  (x, y) = middle(tab.bounding_box(each("Keep this wall", "Dismiss")))
  tab.tap("Dismiss")
  wait(1s)
  tab.finger_down(css(".clockwork"), x, y)
  step_by(tab, 1)
  wait(300ms)
  tab.finger_up()
  wait(1s)
  expect tab.is_visible("Keep this wall")
}

test "a tin's card gives its customer, mark and times, and leads to its legs" {
  set_time_limit(120s)
  (width, height) = each((360, 740), (740, 360))
  tab = open_paused(size: (width, height), has_touch: true)
  touch_tin(tab, "BE 1")
  expect tab.bounding_box(css(".masthead")).y == 0.0 and tab.is_visible("Kabir’s tin, BE 1")
  expect card_times(tab) == ["At the desk", "Tick 457", "Home again", "Tick 493"]
  tab.tap("Full panel")
  wait(1s)
  expect is_within(tab.bounding_box(css(".legs")), window_of(width, height))
  expect tab.count(card) == 0 and tab.is_focused(css(".desk"))
}

test "a tin's card keeps up with a change and with another tin, and goes when you start again" {
  set_time_limit(120s)
  tab = open_paused(size: (360, 740), has_touch: true)
  for control in ["Tins", "Follow Ekta’s tin, BP 3"] { tab.click(control) }
  expect is_within(tab.bounding_box(card), window_of(360, 740))
  expect card_times(tab) == ["At the desk", "Tick 478", "Home again", "Tick 500"]
  for control in ["Timetable", "Lengthen the Harbour loop"] { tab.click(control) }
  expect card_times(tab) == ["At the desk", "Tick 480", "Home again", "Tick 504"]
  for control in ["Full panel", "Stop following", "Follow Pranav’s tin, FC 1"] {
    tab.click(control)
  }

  // The extra Harbour tile has delayed him too.
  expect card_times(tab) == ["Home again", "Tick 503"]
  press_start_again(tab)
  expect tab.count(card) == 0
  tab.click("Crews")
  expect tab.count(card) == 0
}

test "an empty tin's card only says when it's home" {
  set_time_limit(120s)
  tab = open_paused(size: (360, 740), has_touch: true)
  touch_tin(tab, "FC 1")
  expect tab.is_visible("Pranav’s tin, FC 1") and card_times(tab) == ["Home again", "Tick 497"]
}

test "a station's card gives its head carrier's advice, and lends and calls back" {
  set_time_limit(120s)
  tab = open_paused(size: (360, 740), has_touch: true)
  touch_station(tab, "Vashi")
  expect tab.texts(css(".map-card :is(h2, p, small, b)")) == [
    "Baban’s crew at Vashi",
    "“Lend us one more carrier, and the city gets about 2% more lunches.”",
    "His advice rests on a 1,440-tick trial.",
    "1 on duty",
  ]
  expect tab.is_disabled(card_button("Call one back"))
  tab.tap(card_button("Lend a carrier"))
  expect tab.texts(css(".map-card :is(p, b)")) == ["He’s counting the trains…", "2 on duty"]
  wait(1s)
  expect tab.texts(css(".map-card p")) == ["“We have it in hand. Leave us as we are.”"]
  tab.press_in(card_button("Call one back"), "enter")
  expect tab.is_visible("1 on duty") and tab.bounding_box(css(".masthead")).y == 0.0
}

test "closing the card leaves its tin followed, and another touch brings it back" {
  set_time_limit(120s)
  tab = open_paused(size: (360, 740), has_touch: true)
  touch_tin(tab, "BE 1")
  tab.tap("Close the card")
  expect tab.count(card) == 0 and tab.count(css(".trail")) == 1
  wait(1s)
  touch_tin(tab, "BE 1")
  expect tab.is_visible(card)
}

test "no card shows while the panel is beside the map" {
  set_time_limit(120s)
  tab = open_paused(size: (1440, 900))
  touch_station(tab, "Borivali")
  for (width, height, has_card) in [
    (1440, 900, false), (960, 560, false), (959, 560, true), (960, 559, true),
  ] {
    tab.resize(width, height)
    expect tab.is_visible(card) == has_card
  }
}

test "on a zoomed map, the card never hides the button that has the focus" {
  set_time_limit(300s)
  tab = open_paused(size: (740, 360))
  touch_station(tab, "Vashi")
  tab.click("Zoom in")
  expect hidden_when_focused(tab, window_of(740, 360), card) == []
}

table Move    | selector: Str {
  open_vashi  | "#map [aria-label='Meet the crew at Vashi']"
  open_worli  | "#map [aria-label='Meet the crew at Worli']"
  follow_tile | "#tile-454-0"
  lay_tile    | "#map [aria-label='Add a tile to the Harbour loop']"
  lend        | ".map-card .primary:enabled"
  call_back   | ".desk .lending .primary + :enabled"
  choose_crew | ".roster > :first-child"
  step        | ".play + button"
}

fn does_card_agree(tab: BrowserTab) -> Bool {
  if tab.count(card) == 0 { return true }
  title = tab.texts(css(".desk h2"))[0]
  on_duty = tab.texts(css(".tally > :first-child dd")).map(count => "{count} on duty")
  tab.texts(css(".map-card h2"))[0].starts_with(title)
    and tab.texts(css(".staffing b")) == on_duty
    and [".advice", ".promise b"].all(
      part => tab.texts(css(".map-card {part}")) == tab.texts(css(".desk {part}"))
    )
}

test "the card and the panel agree, whatever is pressed after whatever else" {
  set_time_limit(600s)
  tab = open_paused(size: (360, 740))
  tab.set_frame_rate(2)
  for first in Move.all {
    for second in Move.all {
      for move in [first, second] {
        if tab.count(css(move.selector)) == 1 { tab.press_in(css(move.selector), "enter") }
        expect does_card_agree(tab)
      }
    }

    wait(1s)
    expect tab.is_visible(card) and does_card_agree(tab)
  }
}

// What's wrong with the switch, its name and the two buttons at the foot of the panel.
fn foot_faults(tab: BrowserTab, width: Int, height: Int) -> List<Text> {
  tab.resize(width, height)
  tab.scroll_by(css(".desk > footer"), 0.0, 2000.0)
  wait(500ms)
  parts = css(".desk > footer > *")
  boxes = tab.bounding_boxes(parts)
  var faults = List<Text>()
  if tab.overflows_horizontally(parts) { faults.push("words spill out") }
  if boxes.any(box => boxes.count(other => other.overlaps(box)) > 1) { faults.push("overlap") }
  if not boxes.all(box => is_within(box, window_of(width, height))) { faults.push("off screen") }
  if tab.overflows_horizontally(css("html")) { faults.push("scrolls sideways") }
  faults.map(fault => "{fault} at {width}×{height}")
}

test "at 320 px, Chimes isn't printed over How it works" {
  set_time_limit(120s)
  expect foot_faults(open_paused(size: (320, 568), has_touch: each(true, false)), 320, 568) == []
}

test "from 320 px up, everything at the foot of the panel can be read and pressed" {
  set_time_limit(300s)
  tab = open_paused(size: (320, 568), has_touch: each(true, false))
  narrow = List.filled_by(12, index => (320 + 5 * Int(index), 568))
  var faults = List<Text>()
  for (width, height) in narrow + sizes_with_panel_below + sizes_with_panel_beside {
    faults.append(foot_faults(tab, width, height))
  }

  expect faults == []
  tab.resize(320, 568)
  for control in ["Chimes", "How it works", "Close", "Start again"] { tab.tap(control) }
  expect tab.is_visible("Clear my wall")
  tab.tap("Clear my wall")
  expect tab.is_checked("Chimes")
}
