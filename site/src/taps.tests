import test_tabs { BoundingBox, BrowserTab, css, open_tab, wait }
import ./helpers {
  card, click_at, lengths, open_paused, run_to, step_by, tick_of, touch_station, touch_tin,
}
import ./rules/marks

with test_tabs

test "touching the map near a tin follows it, and touching the sea doesn't" {
  tab = open_tab("/")
  tab.resize(1600, 700)
  click_at(tab, css("#map"), 700.0, 760.0)
  expect tab.count(css(".trail")) == 0

  // Belapur's first desk is at (1113, 661).
  click_at(tab, css("#map"), 1126.0, 668.0)
  expect tab.texts(css(".whereabouts")) == ["At desk 1, Belapur"] and tab.count(css(".trail")) == 1
}

test "a tin can be touched on a zoomed map, but dragging from one doesn't follow it" {
  set_time_limit(120s)
  tab = open_paused()
  tab.click("Zoom in")

  // This tin is on the head of a carrier at Ballard Estate.
  tab.point_at(css("#map"), 577.0, 557.0)
  tab.pointer_down()
  tab.point_at(css("#map"), 610.0, 520.0)
  tab.pointer_up()
  expect tab.count(css(".trail")) == 0
  click_at(tab, css("#map"), 577.0, 557.0)
  expect tab.is_visible("Juhu to Ballard Estate, desk 1")
}

test "a tin that's in front of its kitchen gets the touch, and the kitchen doesn't" {
  set_time_limit(120s)
  tab = open_tab("/")
  step_by(tab, 3)
  click_at(tab, css("#map"), 1066.0, 236.0)
  expect tab.is_visible("Vashi to Film City, desk 4")
}

test "a finger on a tin at its desk gets the tin, and not the office" {
  set_time_limit(120s)
  tab = open_paused(size: (360, 740), has_touch: true)
  touch_tin(tab, "BP 1")
  expect tab.texts(css(".map-card h2")) == ["Charu’s tin, BP 1"]
}

test "on a phone, a finger gets the very tin or name that it's on" {
  set_time_limit(300s)
  tab = open_paused(size: (360, 740), has_touch: true)
  var missed = List<Text>()
  for customer in marks.customers {
    touch_tin(tab, customer.mark.code())
    wait(1s)  // Two quick touches would zoom the map.
    if tab.count(card, showing: "{customer.name}’s tin") == 0 { missed.push(customer.name) }
  }

  for name in tab.texts(css(".nameplate")) {
    touch_station(tab, name)
    if tab.count(card, showing: "crew at {name}") == 0 { missed.push(name) }
  }

  expect missed == []
}

fn middle(box: BoundingBox) -> (F64, F64) { (box.x + box.width / 2.0, box.y + box.height / 2.0) }

fn middle_of_tin(tab: BrowserTab, mark: Str) -> (F64, F64) {
  middle(tab.bounding_box(css(".tin[data-mark='{mark}'] .steel")))
}

// Holds a finger on a point of the screen. The page has to be at its top.
fn hold_finger(tab: BrowserTab, at: (F64, F64), time: Duration) {
  tab.finger_down(css(".clockwork"), at.0, at.1)
  wait(time)
  tab.finger_up()
  wait(1s)
}

// Drags a zoomed map until a tin is at a point of the screen.
fn drag_tin_to(tab: BrowserTab, mark: Str, x: F64, y: F64) {
  for attempt in 0..10 {
    (from_x, from_y) = middle_of_tin(tab, mark)
    if from_x.is_near(x, 2.0) and from_y.is_near(y, 2.0) { return }
    (across, down) = ((x - from_x).clamp(-220.0, 220.0), (y - from_y).clamp(-100.0, 100.0))

    // A drag can't begin on a button, so each begins somewhere else.
    grip = 500.0 - F64(attempt) * 20.0
    tab.point_at(css(".clockwork"), grip, 250.0)
    tab.pointer_down()
    tab.point_at(css(".clockwork"), grip + 20.0, 250.0)
    tab.point_at(css(".clockwork"), grip + across, 250.0 + down)
    wait(500ms)
    tab.pointer_up()
    wait(1s)
  }

  panic("the map doesn't go that far")
}

// The card's title and ticks, and how far the page has scrolled.
fn answer(tab: BrowserTab) -> (List<Text>, F64) {
  (tab.texts(css(".map-card :is(h2, .promise b)")), -tab.bounding_box(css(".masthead")).y)
}

fn zoomed_sideways() -> BrowserTab {
  tab = open_paused(size: (740, 360), has_touch: true)
  tab.tap("Zoom in")
  wait(1s)
  tab
}

test "a tap on a tin doesn't press Full panel, which appears under the finger" {
  set_time_limit(120s)
  tab = zoomed_sideways()
  drag_tin_to(tab, "BE 1", 195.0, 245.0)
  hold_finger(tab, middle_of_tin(tab, "BE 1"), 50ms)
  expect answer(tab) == (["Kabir’s tin, BE 1", "Tick 457", "Tick 493"], 0.0)
}

test "a tap on a tin doesn't press the card's Close, which appears under the finger" {
  set_time_limit(120s)
  tab = zoomed_sideways()
  step_by(tab, 3)
  hold_finger(tab, middle_of_tin(tab, "BE 4"), 50ms)
  expect answer(tab) == (["Nikhil’s tin, BE 4", "Tick 482", "Tick 521"], 0.0)
}

test "a tap on a tin doesn't open the kitchen that the tin leaves while the finger is down" {
  set_time_limit(120s)
  tab = open_paused(size: (360, 740), has_touch: true)
  step_by(tab, 499 - 456)
  tab.press("p")
  wait(600ms)
  hold_finger(tab, middle_of_tin(tab, "BP 2"), 100ms)
  expect answer(tab) == (["Dinesh’s tin, BP 2", "Tick 514", "Tick 536"], 0.0)
}

// What a tap did to the card and the railway. The page is then put back as it was.
fn outcome_of_tap(tab: BrowserTab, at: (F64, F64), steps_meanwhile: Int) -> Text {
  tick = tick_of(tab)
  tab.finger_down(css(".clockwork"), at.0, at.1)
  step_by(tab, steps_meanwhile)
  tab.finger_up()
  wait(1s)
  outcome = "{tab.texts(css(".map-card h2, .nameplate.handover")).join(", ")}, {lengths(tab)}"
  if tab.count(card) > 0 { tab.press_in("Close the card", "enter") }
  tab.press("u")
  while tick_of(tab) > tick { tab.press("b") }
  outcome
}

test "whatever moves under a finger, its tap does just what it would on a still page" {
  set_time_limit(600s)
  tab = open_paused(size: (360, 740), has_touch: true)
  tab.set_frame_rate(4)

  // In the next tick tins come and go, and the wall slides a column.
  run_to(tab, 503)
  before = tab.bounding_boxes(css(".steel"))
  step_by(tab, 1)
  after = tab.bounding_boxes(css(".steel"))
  tab.press("b")
  fixtures = tab.bounding_boxes(css(".building, .map-button"))
  left_or_reached =
    before.filter(box => not after.has(box)) + after.filter(box => not before.has(box))
  tiles = tab.bounding_boxes(css(".tessera"))
  var strays = List<Text>()
  for box in left_or_reached.filter(box => fixtures.any(it => it.overlaps(box))) + tiles[100..112] {
    (still, moving) = (outcome_of_tap(tab, middle(box), 0), outcome_of_tap(tab, middle(box), 1))
    if moving != still { strays.push("{moving} in place of {still}") }
  }

  expect strays == []

  // The first column leaves the page, and a tap on it doesn't go to the one that takes its place.
  expect outcome_of_tap(tab, middle(tiles[0]), 1) == "Bandra, Sion, Airoli, 8 · 12 · 8 · 12"
}

test "a tin that comes over a button after the finger is down doesn't take the button's tap" {
  set_time_limit(300s)
  tab = open_paused(size: (360, 740), has_touch: true)
  tab.set_frame_rate(4)
  var crossings = 0
  for _ in 0..24 {
    before = tab.bounding_boxes(css(".steel"))
    step_by(tab, 1)
    after = tab.bounding_boxes(css(".steel"))
    tab.press("b")
    fixtures = tab.bounding_boxes(css(".building, .map-button"))
    for box in after {
      (x, y) = middle(box)
      point = BoundingBox { x, y, width: 0.1, height: 0.1 }
      if before.any(it => it.overlaps(box)) or not fixtures.any(it => it.overlaps(point)) {
        continue
      }

      expect outcome_of_tap(tab, (x, y), 1) == outcome_of_tap(tab, (x, y), 0)
      crossings += 1
    }

    step_by(tab, 1)
  }

  expect crossings > 0
}

test "the tap that opens the card presses none of the card's buttons that appear under it" {
  set_time_limit(300s)
  tab = zoomed_sideways()
  tab.tap("Zoom in")
  wait(1s)
  drag_tin_to(tab, "PO 3", 400.0, 245.0)
  hold_finger(tab, (400.0, 245.0), 50ms)
  for box in tab.bounding_boxes(css(".map-card button")) {
    (x, y) = middle(box)

    // A finger that's a little way off a tin picks it too.
    for miss in [0.0, 20.0] {
      drag_tin_to(tab, "PO 3", x + miss, y)
      tab.tap("Close the card")
      wait(1s)
      hold_finger(tab, (x, y), 50ms)
      expect tab.count(card, showing: "Home again") == 1 and answer(tab).1 == 0.0
    }
  }
}

test "a notice that appears under a finger isn't pressed as it lifts" {
  set_time_limit(120s)
  tab = open_paused(size: (360, 740), has_touch: true)
  open_tab("/").click("Step")
  step_by(tab, 1)
  wait(1s)
  (x, y) = middle(tab.bounding_box(each("Keep this wall", "Dismiss")))
  tab.tap("Dismiss")
  wait(1s)
  tab.finger_down(css(".clockwork"), x, y)
  step_by(tab, 1)
  wait(300ms)
  tab.finger_up()
  wait(1s)
  expect tab.is_visible("Keep this wall")
}

test "a double click lays two tiles, and doesn't zoom the map" {
  set_time_limit(120s)
  tab = open_tab("/")
  before = tab.bounding_box(css("#map"))
  tab.double_click("Add a tile to the Island loop")
  wait(500ms)
  expect tab.texts(css(".hub.line-island .length")) == ["14"]
  expect tab.bounding_box(css("#map")) == before
}

test "each tap on the word Chimes turns its switch just once" {
  set_time_limit(120s)
  tab = open_paused(size: (360, 740), has_touch: true)
  label = css(".desk > footer label")
  box = tab.bounding_box(label)
  for is_on in [true, false, true] {
    // The word is at the label's right end, clear of the switch.
    tab.finger_down(label, box.width - 15.0, box.height / 2.0)
    tab.finger_up()
    wait(1s)
    expect tab.is_checked("Chimes") == is_on
  }
}

test "a second finger that comes down off the map leaves the first one's tap with its tin" {
  set_time_limit(120s)
  tab = open_paused(size: (360, 740), has_touch: true)
  (x, y) = middle_of_tin(tab, "BE 1")
  tab.finger_down(css(".clockwork"), x, y)
  tab.finger_down(css(".masthead"), 20.0, 20.0, finger: 2)
  tab.finger_up()
  tab.finger_up(finger: 2)
  wait(1s)
  expect tab.texts(css(".map-card h2")) == ["Kabir’s tin, BE 1"]
}
