import test_tabs { BoundingBox, BrowserTab, css, open_blank_tab, role, wait }

with test_tabs

// A fresh page, paused at tick 456. A touch screen gets larger text and buttons.
pub fn open_at(width: Int, height: Int, has_touch: Bool = false) -> BrowserTab {
  tab = open_blank_tab()
  if has_touch { tab.add_touch_screen() }
  tab.resize(width, height)
  tab.visit("/")
  tab.press("p")
  tab
}

test "in a small window, the zoom buttons leave Belapur's name clear" {
  set_time_limit(120s)
  tab = open_at(960, 560)
  expect not tab.bounding_box("Zoom in").overlaps(tab.bounding_box("Meet the crew at Belapur"))
}

// Phones each way up, tablets, and windows on each side of where the layout changes.
pub const sizes_with_panel_below: List<(Int, Int)> = [
  (320, 568), (375, 553), (360, 740), (430, 932), (768, 1024), (500, 500), (740, 600), (959, 780),
  (568, 320), (640, 360), (740, 360), (932, 430), (750, 600), (959, 560), (1440, 559),
]

pub const sizes_with_panel_beside: List<(Int, Int)> = [
  (960, 560), (960, 1200), (1024, 600), (1280, 800), (1440, 900), (1700, 560), (1920, 1080),
]

// Every station, with its name and the sites that it could move to, and every track.
pub fn landmarks(tab: BrowserTab) -> List<BoundingBox> {
  tab.bounding_boxes(css(".building circle, .shelf, .kerb, .nameplate, .site, .ring"))
}

test "at any size, the zoom buttons cover no station, name or track" {
  set_time_limit(300s)
  tab = open_at(360, 740, has_touch: each(false, true))
  var covering = List<(Int, Int)>()
  for (width, height) in sizes_with_panel_below + sizes_with_panel_beside {
    tab.resize(width, height)
    buttons = tab.bounding_box(css(".zoomable-buttons"))
    if landmarks(tab).any(box => box.overlaps(buttons)) { covering.push((width, height)) }
  }

  expect covering == []
}

// Half a pixel is allowed for, since a page scrolls by whole ones.
pub fn is_within(box: BoundingBox, frame: BoundingBox) -> Bool {
  box.x >= frame.x - 0.5
    and box.y >= frame.y - 0.5
    and box.x + box.width <= frame.x + frame.width + 0.5
    and box.y + box.height <= frame.y + frame.height + 0.5
}

test "on a zoomed map, Tab brings Borivali's name into view" {
  set_time_limit(120s)
  (tab, name) = (open_at(1440, 900), role(:button, "Meet the crew at Borivali"))
  for _ in 0..2 { tab.click("Zoom in") }
  expect not is_within(tab.bounding_box(name), tab.bounding_box(css(".map")))
  tab.focus(css(".zoomable-frame"))
  for _ in 0..9 { tab.press("tab") }
  wait(500ms)
  expect tab.is_focused(name) and is_within(tab.bounding_box(name), tab.bounding_box(css(".map")))
}

pub fn window_of(width: Int, height: Int) -> BoundingBox {
  BoundingBox { x: 0.0, y: 0.0, width: F64(width), height: F64(height) }
}

// Tabs through the map's buttons, and names those that are then cut off, or under one of `covers`.
pub fn hidden_when_focused(tab: BrowserTab, window: BoundingBox, covers: Str) -> List<Text> {
  focused = css(".map-button:focus")
  var hidden = List<Text>()
  tab.focus(css(".zoomable-frame"))
  for _ in 0..tab.count(css("#map [tabindex='0']")) {
    tab.press("tab")
    wait(300ms)
    box = tab.bounding_box(focused)
    is_in_view = is_within(box, tab.bounding_box(css(".map"))) and is_within(box, window)
    if not is_in_view or tab.bounding_boxes(covers).any(cover => cover.overlaps(box)) {
      hidden.push(tab.name_of(focused))
    }
  }

  hidden
}

test "every button of a zoomed map is in view while it has the focus, at the same scale" {
  set_time_limit(300s)
  (width, height, zooms) = each((1440, 900, 2), (960, 560, 1), (740, 360, 2))
  tab = open_at(width, height)
  whole = tab.bounding_box(css("#map"))
  for _ in 0..zooms { tab.click("Zoom in") }
  expect hidden_when_focused(tab, window_of(width, height), css(".zoomable-buttons")) == []
  expect tab.bounding_box(css("#map")).width.is_near(whole.width * F64(2 * zooms), 1.0)
}

test "the map stays still for a button that's in view, and for one that's pressed at its edge" {
  set_time_limit(120s)
  tab = open_at(1440, 948)
  tab.click("Zoom in")
  wait(500ms)
  before = tab.bounding_box(css("#map"))
  tab.press_in(role(:button, "Remove a tile from the Central loop"), "tab")
  expect not is_within(
    tab.bounding_box(role(:button, "Remove a tile from the Harbour loop")),
    tab.bounding_box(css(".map")),
  )
  tab.point_at(css("#map"), 950.0, 444.0)
  tab.pointer_down()
  tab.pointer_up()
  wait(500ms)
  expect tab.texts(css(".hub.line-harbour .length")) == ["11"]
  expect tab.bounding_box(css("#map")) == before
}
