// All that the page's tests share: ways to open the page, to use it, to read it and to measure it.
// A helper that just one file needs stays in that file, and one that needs no page is in
// rules/samples.tests.
import test_tabs { BoundingBox, BrowserTab, css, open_blank_tab, role, wait }
import ./map/layout
import ./map/point { Point }
import ./rules/atlas { Line }
import ./rules/marks { customers }
import ./saving

// Opening the page

// With nothing saved, it's at the start of tick 456, at Slow. The window is 1280 by 800 unless it's
// given a size, and a touch screen gets larger text and buttons. Tabs share a save unless they name
// different browsers.
pub fn open_paused(
  size: (Int, Int)? = none,
  has_touch: Bool = false,
  browser: Str = "tab",
) -> BrowserTab {
  tab = open_blank_tab(browser: browser)
  if has_touch { tab.add_touch_screen() }
  if size is some((width, height)) { tab.resize(width, height) }
  tab.visit("/")
  if tab.is_visible("Pause") { tab.press("p") }
  tab
}

// It plays or is paused as the save says.
pub fn open_on_save(text: Str) -> BrowserTab {
  tab = open_blank_tab()
  tab.store(:local, saving.save_key, text)
  tab.visit("/")
  tab
}

// Using it

// It uses the key, which moves neither the page, the focus nor a finger that's down.
pub fn step_by(tab: BrowserTab, ticks: Int) {
  for _ in 0..ticks { tab.press("s") }
}

// Plays at Express to just short of a tick, and steps the rest of the way. To be quick, it leaves
// the tab at four frames a second.
pub fn run_to(tab: BrowserTab, tick: Int) {
  tab.set_frame_rate(4)
  while tick - tick_of(tab) > 20 {
    frames = (tick - tick_of(tab)) / 10
    tab.click("Express")
    wait(250ms * frames)
    tab.click("Pause")
  }

  step_by(tab, tick - tick_of(tab))
  expect tick_of(tab) == tick
}

pub fn press_start_again(tab: BrowserTab) {
  for control in ["Start again", "Clear my wall"] { tab.click(control) }
}

// Clicks the mouse at a point of an element, whatever is there.
pub fn click_at(tab: BrowserTab, target: Str, x: F64, y: F64) {
  tab.point_at(target, x, y)
  tab.pointer_down()
  tab.pointer_up()
}

// This works on a dimmed button too.
pub fn press_nudge(tab: BrowserTab, line: Line) {
  tab.press_in("Nudge the {line.title} train", "enter")
}

pub fn touch_tin(tab: BrowserTab, mark: Str) { tab.tap(css(".tin[data-mark='{mark}'] .steel")) }

// This waits for the head carrier's advice.
pub fn touch_station(tab: BrowserTab, name: Str) {
  tab.tap(role(:button, "Meet the crew at {name}"))
  wait(1s)
}

// Two stories that many tests begin with

// Nerul's tins repeat their first round every 48 ticks, and Ekta's is packed at tick 461. The
// carrier starts at the platform, so he has it at 464.
pub fn follow_ekta() -> BrowserTab {
  tab = open_paused()
  for control in ["Tins", "Follow Ekta’s tin, BP 3"] { tab.click(control) }
  tab
}

// Takes a fresh page to tick 700, making `mahim_changes` on the way.
pub fn mahim_run(tab: BrowserTab) {
  run_to(tab, 470)
  for control in ["Meet the crew at Vashi", "Lend a carrier", "Timetable"] { tab.click(control) }
  run_to(tab, 500)
  tab.click("Move the handover to Mahim")
  run_to(tab, 700)
  expect reading(tab) == ["Tick 700", "440"]
}

pub const mahim_changes: List<Text> = [
  "Tick 500 Moved Bandra’s handover to Mahim",
  "Tick 470 Lent Vashi a carrier",
]

pub fn expect_winding_back_the_mahim_run(tab: BrowserTab) {
  tab.click("Wind back")
  expect reading(tab) == ["Tick 508", "317"]
  for _ in 0..8 { tab.click("Step back") }
  expect reading(tab) == ["Tick 500", "312"] and has_handover_at(tab, "Mahim")
  for control in ["Step back", "Meet the crew at Vashi"] { tab.click(control) }
  expect reading(tab) == ["Tick 499", "311"] and has_handover_at(tab, "Bandra")
  expect tab.texts(css(".tally dd"))[0] == "2"
  tab.click("Wind back")
  expect reading(tab) == ["Tick 456", "281"]
  expect tab.texts(css(".tally dd"))[0] == "1" and tab.is_visible("6 spare")
  tab.click("Return to tick 700")
  expect tab.texts(css(".figure")) == ["440 delivered", "34.1 ticks to a desk, lately"]
  expect return_offer(tab) == []
}

// Reading the clock, the panel, the card and the notices

pub const card = css(".map-card")

pub fn tick_of(tab: BrowserTab) -> Int {
  tab.texts(css(".clock"))[0].strip_prefix("Tick ")?.to_int() else panic("the clock has no tick")
}

// The clock, and the lunches that have been delivered.
pub fn reading(tab: BrowserTab) -> List<Text> { tab.texts(css(".clock, .figure:first-child b")) }

pub fn return_offer(tab: BrowserTab) -> List<Text> { tab.texts(css(".return")) }

pub fn has_no_way_back(tab: BrowserTab) -> Bool {
  ["Step back", "Wind back", "Undo"].all(button => tab.is_disabled(button))
}

// The list of changes, which this leaves open.
pub fn listed(tab: BrowserTab) -> List<Text> {
  tab.click("Changes")
  tab.texts(css(".changes button"))
}

// The ticks that the followed tin is promised for its desk and for home, in the panel or the card.
pub fn promised(tab: BrowserTab) -> List<Text> { tab.texts(css(".promise b")) }

// Each notice's words, followed by those of any button that it shows. It leaves out the ×, and the
// hint about F8 that comes once a key has been pressed.
pub fn notices(tab: BrowserTab) -> List<Text> {
  tab.texts(css(".toast")).map(text => text.replace(" F8", "").replace(" ×", ""))
}

// The notice for a nudge that's refused.
pub fn would_miss(line: Line, stop: Str) -> Text {
  "The {line.title} train would miss {stop}. Nudge it when its next tile has no stop."
}

// Reading the wall

// The kitchen whose colour a cell has.
pub fn tile_at(tab: BrowserTab, x: Int, y: Int) -> Text? {
  tile = css(".cell[transform='translate({x} {y})'] .tessera")
  if tab.count(tile) == 0 { return none }
  classes = try tab.attribute(tile, "class")
  classes.split(' ')
    .list()
    .filter_map(name => name.strip_prefix("kitchen-").map(it => Text(it)))
    .first()
}

// The label of each tile from one tick to another, which has to be its tooltip too.
pub fn tile_labels(tab: BrowserTab, from: Int, to: Int) -> List<Text> {
  var labels = List<Text>()
  for tick in from..=to {
    for index in 0..tab.count(css("[id^='tile-{tick}-']")) {
      tile = css("#tile-{tick}-{index}")
      label = tab.attribute(tile, "aria-label") else panic("a tile has no label")
      expect tab.attribute(tile, "data-tip") == label
      labels.push(label)
    }
  }

  labels
}

pub fn shared_cells(tab: BrowserTab) -> Int { tab.count(css(".tessera:nth-child(2)")) }

pub fn pin_labels(tab: BrowserTab) -> List<Text> { tab.texts(css(".pin text")) }

// Reading the map

pub fn lengths(tab: BrowserTab) -> Text { tab.texts(css(".hub .length")).join(" · ") }

pub fn has_handover_at(tab: BrowserTab, site: Str) -> Bool {
  tab.texts(css(".nameplate")).has(site)
}

// Where the tin with a mark such as "BP 3" is drawn, in the map's own units.
pub fn tin_point(tab: BrowserTab, mark: Str) -> Point {
  transform = tab.attribute(css(".tin[data-mark='{mark}']"), "transform") else ""
  (x, y) = transform.replace("translate(", "").replace(")", "").cut(' ')
  Point {
    x: x.to_float() else panic("{mark} has no x"),
    y: y?.to_float() else panic("{mark} has no y"),
  }
}

// `rotations` has each loop's train and gear, in degrees, and `tins` is in the order of their ids.
pub data Traffic { rotations: List<(F64, F64)>, tins: List<Point> }

pub fn traffic(tab: BrowserTab) -> Traffic {
  Traffic { rotations: rotations(tab), tins: customers.map(it => tin_point(tab, it.mark.code())) }
}

// The rotation of each loop's train, and of its gear.
pub fn rotations(tab: BrowserTab) -> List<(F64, F64)> {
  Line.all.map(
    line => (
      rotation(tab, ".train.line-{line.name}"),
      rotation(tab, ".gear[transform^='translate({layout.centre(line).svg()})']"),
    )
  )
}

// The degrees clockwise that each train has gone, which its gear must have turned too.
pub fn turned(tab: BrowserTab, before: [(F64, F64)]) -> List<Int> {
  var angles = List<Int>()
  for index, (train, gear) in rotations(tab) {
    (train_before, gear_before) = before[index]
    angle = (train - train_before + 180.0).floor_mod(360.0) - 180.0
    expect ((gear - gear_before + 180.0).floor_mod(360.0) - 180.0).is_near(angle, 0.01)
    angles.push(angle.round().to_int_clamped())
  }

  angles
}

fn rotation(tab: BrowserTab, selector: Str) -> F64 {
  transform = tab.attribute(css(selector), "transform") else panic("{selector} isn't placed")
  transform.cut_text("rotate(").1?.cut(')').0.to_float() else panic("{selector} isn't turned")
}

// Measuring the screen

// Phones each way up, tablets, and windows on each side of where the layout changes.
pub const sizes_with_panel_below: List<(Int, Int)> = [
  (320, 568), (375, 553), (360, 740), (430, 932), (768, 1024), (500, 500), (740, 600), (959, 780),
  (568, 320), (640, 360), (740, 360), (932, 430), (750, 600), (959, 560), (1440, 559),
]

pub const sizes_with_panel_beside: List<(Int, Int)> = [
  (960, 560), (960, 1200), (1024, 600), (1280, 800), (1440, 900), (1700, 560), (1920, 1080),
]

pub fn window_of(width: Int, height: Int) -> BoundingBox {
  BoundingBox { x: 0.0, y: 0.0, width: F64(width), height: F64(height) }
}

// Half a pixel is allowed for, since a page scrolls by whole ones.
pub fn is_within(box: BoundingBox, frame: BoundingBox) -> Bool {
  box.x >= frame.x - 0.5
    and box.y >= frame.y - 0.5
    and box.x + box.width <= frame.x + frame.width + 0.5
    and box.y + box.height <= frame.y + frame.height + 0.5
}

// Every station, with its name and the sites that it could move to, and every track.
pub fn landmarks(tab: BrowserTab) -> List<BoundingBox> {
  tab.bounding_boxes(css(".building circle, .shelf, .kerb, .nameplate, .site, .ring"))
}

// Tabs through the map's buttons, and names those that are then cut off, or under one of `covers`.
pub fn hidden_when_focused(tab: BrowserTab, window: BoundingBox, covers: Str) -> List<Text> {
  focused = css(".map-button:focus")
  var hidden = List<Text>()
  tab.focus(css(".zoomable-frame"))
  for _ in 0..tab.count(css("#map [tabindex='0']")) {
    tab.press("tab")
    wait(300ms)
    box = tab.bounding_box(focused)
    is_in_view = is_within(box, tab.bounding_box(css(".map"))) and is_within(box, window)
    if not is_in_view or tab.bounding_boxes(covers).any(cover => cover.overlaps(box)) {
      hidden.push(tab.name_of(focused))
    }
  }

  hidden
}
