import test_tabs { BoundingBox, BrowserTab, css, open_tab, wait }
import ../rules/marks { customers }
import ../rules/snapshot { Snapshot }
import ../running { tick_of }
import ./layout

with test_tabs

fn paused_at(tick: Int) -> BrowserTab {
  tab = open_tab("/")
  tab.click("Pause")
  for _ in 456..tick { tab.click("Step") }
  tab
}

fn rotation(tab: BrowserTab, selector: Str) -> F64 {
  transform = tab.attribute(css(selector), "transform") else panic("{selector} isn't placed")
  transform.cut_text("rotate(").1?.cut(')').0.to_float() else panic("{selector} isn't turned")
}

// The rotation of each loop's train, and of its gear.
fn rotations(tab: BrowserTab) -> List<(F64, F64)> {
  Line.all.map(
    line => (
      rotation(tab, ".train.line-{line.name}"),
      rotation(tab, ".gear[transform^='translate({layout.centre(line).svg()})']"),
    )
  )
}

// The degrees clockwise that each train has gone, which its gear must have turned too.
fn turned(tab: BrowserTab, before: [(F64, F64)]) -> List<Int> {
  var angles = List<Int>()
  for index, (train, gear) in rotations(tab) {
    (train_before, gear_before) = before[index]
    angle = (train - train_before + 180.0).floor_mod(360.0) - 180.0
    expect ((gear - gear_before + 180.0).floor_mod(360.0) - 180.0).is_near(angle, 0.01)
    angles.push(angle.round().to_int_clamped())
  }

  angles
}

test "a nudged train rolls on a tile with its gear, even at the end of its lap, and no other moves" {
  tab = paused_at(each(456, 462))
  before = rotations(tab)
  tab.click("Nudge the Island train")
  wait(150ms)
  expect turned(tab, before) is [0, 5..=25, 0, 0]
  wait(1s)
  expect turned(tab, before) == [0, 30, 0, 0]
}

test "nudges in quick succession all arrive, each the way that its train runs" {
  tab = paused_at(458)
  before = rotations(tab)
  for line in ["Central", "Harbour", "Central"] {
    tab.click("Nudge the {line} train")
    wait(100ms)
  }

  wait(1s)
  expect turned(tab, before) == [0, 0, -90, 30]
}

test "just the tins that are aboard go with it" {
  tab = paused_at(456)
  before = tin_places(tab)
  tab.click("Nudge the Island train")
  wait(1s)
  tins = Snapshot.opening().works.city.tins
  expect tins.any(tin => tin.place == :riding(:island))
  for id, place in tin_places(tab) {
    expect (place != before[id]) == (tins[id].place == :riding(:island))
  }
}

fn tin_places(tab: BrowserTab) -> List<Text?> {
  customers.map(it => tab.attribute(css(".tin[data-mark='{it.mark.code()}']"), "transform"))
}

// Where each train, gear and tin is drawn.
pub fn traffic(tab: BrowserTab) -> (List<(F64, F64)>, List<Text?>) {
  (rotations(tab), tin_places(tab))
}

test "going back or starting again halfway through a roll puts the train straight back" {
  tab = paused_at(456)
  before = rotations(tab)
  tab.click("Nudge the Island train")
  wait(100ms)
  for control in each(List.filled(1, "Undo"), ["Start again", "Clear my wall"]) {
    tab.click(control)
  }

  always(() => rotations(tab) == before, () => wait(500ms))
}

// Where each carrier is drawn, and all that the page says.
fn rest_of_page(tab: BrowserTab) -> (List<BoundingBox>, Text) {
  (tab.bounding_boxes(css(".carrier")), tab.screen())
}

test "whenever it's paused, the page is as if stepped to the tick that the trains were nearest" {
  set_time_limit(300s)
  (start, tick_ms) = each(("Slow", 800), ("Fast", 200), ("Express", 25), ("Wind on", 25))
  (tab, stepped) = (paused_at(456), open_tab("/", browser: "other"))
  for control in [start, "Pause"] { stepped.click(control) }
  for sixteenths in 1..=16 {
    tab.click(start)
    wait(17ms + Duration.from_ms(tick_ms * sixteenths / 16))
    shown = rotations(tab)
    if sixteenths % 2 == 0 { tab.click("Pause") } else { tab.press("p") }

    // The Island's tiles are 30 degrees long.
    expect turned(tab, shown)[1].abs() <= 15
    while tick_of(stepped) < tick_of(tab) { stepped.press("s") }
    expect traffic(tab) == traffic(stepped) and rest_of_page(tab) == rest_of_page(stepped)
  }
}
