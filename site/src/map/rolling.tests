import test_tabs { BoundingBox, BrowserTab, css, open_tab, wait }
import ../helpers { open_paused, rotations, step_by, tick_of, traffic }
import ../rules/snapshot { Snapshot }

with test_tabs

// The degrees clockwise that each train has gone, which its gear must have turned too.
fn turned(tab: BrowserTab, before: [(F64, F64)]) -> List<Int> {
  var angles = List<Int>()
  for index, (train, gear) in rotations(tab) {
    (train_before, gear_before) = before[index]
    angle = (train - train_before + 180.0).floor_mod(360.0) - 180.0
    expect ((gear - gear_before + 180.0).floor_mod(360.0) - 180.0).is_near(angle, 0.01)
    angles.push(angle.round().to_int_clamped())
  }

  angles
}

test "a nudged train rolls on a tile with its gear, even at the end of its lap, and no other moves" {
  tab = open_paused()
  step_by(tab, each(0, 6))
  before = rotations(tab)
  tab.click("Nudge the Island train")
  wait(150ms)
  expect turned(tab, before) is [0, 5..=25, 0, 0]
  wait(1s)
  expect turned(tab, before) == [0, 30, 0, 0]
}

test "nudges in quick succession all arrive, each the way that its train runs" {
  tab = open_paused()
  step_by(tab, 2)
  before = rotations(tab)
  for line in ["Central", "Harbour", "Central"] {
    tab.click("Nudge the {line} train")
    wait(100ms)
  }

  wait(1s)
  expect turned(tab, before) == [0, 0, -90, 30]
}

test "just the tins that are aboard go with it" {
  tab = open_paused()
  before = traffic(tab).tins
  tab.click("Nudge the Island train")
  wait(1s)
  tins = Snapshot.opening().works.city.tins
  expect tins.any(tin => tin.place == :riding(:island))
  for id, place in traffic(tab).tins {
    expect (place != before[id]) == (tins[id].place == :riding(:island))
  }
}

test "going back or starting again halfway through a roll puts the train straight back" {
  tab = open_paused()
  before = rotations(tab)
  tab.click("Nudge the Island train")
  wait(100ms)
  for control in each(List.filled(1, "Undo"), ["Start again", "Clear my wall"]) {
    tab.click(control)
  }

  always(() => rotations(tab) == before, () => wait(500ms))
}

// Where each carrier is drawn, and all that the page says.
fn rest_of_page(tab: BrowserTab) -> (List<BoundingBox>, Text) {
  (tab.bounding_boxes(css(".carrier")), tab.screen())
}

test "whenever it's paused, the page is as if stepped to the tick that the trains were nearest" {
  set_time_limit(300s)
  (start, tick_ms) = each(("Slow", 800), ("Fast", 200), ("Express", 25), ("Wind on", 25))
  (tab, stepped) = (open_paused(), open_tab("/", browser: "other"))
  for control in [start, "Pause"] { stepped.click(control) }
  for sixteenths in 1..=16 {
    tab.click(start)
    wait(17ms + Duration.from_ms(tick_ms * sixteenths / 16))
    shown = rotations(tab)
    if sixteenths % 2 == 0 { tab.click("Pause") } else { tab.press("p") }

    // The Island's tiles are 30 degrees long.
    expect turned(tab, shown)[1].abs() <= 15
    step_by(stepped, tick_of(tab) - tick_of(stepped))
    expect traffic(tab) == traffic(stepped) and rest_of_page(tab) == rest_of_page(stepped)
  }
}
