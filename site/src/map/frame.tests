import test_tabs { css, role, wait }
import ../helpers {
  click_at, hidden_when_focused, is_within, landmarks, open_paused, sizes_with_panel_below,
  sizes_with_panel_beside, window_of,
}

with test_tabs

test "in a small window, the zoom buttons leave Belapur's name clear" {
  set_time_limit(120s)
  tab = open_paused(size: (960, 560))
  expect not tab.bounding_box("Zoom in").overlaps(tab.bounding_box("Meet the crew at Belapur"))
}

test "at any size, the zoom buttons cover no station, name or track" {
  set_time_limit(300s)
  tab = open_paused(size: (360, 740), has_touch: each(false, true))
  var covering = List<(Int, Int)>()
  for (width, height) in sizes_with_panel_below + sizes_with_panel_beside {
    tab.resize(width, height)
    buttons = tab.bounding_box(css(".zoomable-buttons"))
    if landmarks(tab).any(box => box.overlaps(buttons)) { covering.push((width, height)) }
  }

  expect covering == []
}

test "on a zoomed map, Tab brings Borivali's name into view" {
  set_time_limit(120s)
  (tab, name) = (open_paused(size: (1440, 900)), role(:button, "Meet the crew at Borivali"))
  for _ in 0..2 { tab.click("Zoom in") }
  expect not is_within(tab.bounding_box(name), tab.bounding_box(css(".map")))
  tab.focus(css(".zoomable-frame"))
  for _ in 0..9 { tab.press("tab") }
  wait(500ms)
  expect tab.is_focused(name) and is_within(tab.bounding_box(name), tab.bounding_box(css(".map")))
}

test "every button of a zoomed map is in view while it has the focus, at the same scale" {
  set_time_limit(300s)
  (width, height, zooms) = each((1440, 900, 2), (960, 560, 1), (740, 360, 2))
  tab = open_paused(size: (width, height))
  whole = tab.bounding_box(css("#map"))
  for _ in 0..zooms { tab.click("Zoom in") }
  expect hidden_when_focused(tab, window_of(width, height), css(".zoomable-buttons")) == []
  expect tab.bounding_box(css("#map")).width.is_near(whole.width * F64(2 * zooms), 1.0)
}

test "the map stays still for a button that's in view, and for one that's pressed at its edge" {
  set_time_limit(120s)
  tab = open_paused(size: (1440, 948))
  tab.click("Zoom in")
  wait(500ms)
  before = tab.bounding_box(css("#map"))
  tab.press_in(role(:button, "Remove a tile from the Central loop"), "tab")
  expect not is_within(
    tab.bounding_box(role(:button, "Remove a tile from the Harbour loop")),
    tab.bounding_box(css(".map")),
  )
  click_at(tab, css("#map"), 950.0, 444.0)
  wait(500ms)
  expect tab.texts(css(".hub.line-harbour .length")) == ["11"]
  expect tab.bounding_box(css("#map")) == before
}
