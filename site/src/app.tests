import test_tabs { css, open_tab }
import ./helpers { open_paused }

with test_tabs

test "the map and the wall both fit on a phone's first screen" {
  set_time_limit(120s)
  tab = open_tab("/")
  tab.resize(360, 740)
  (map, mosaic) = (tab.bounding_box(css("#map")), tab.bounding_box(css("#mosaic")))
  expect map.height > 220.0 and mosaic.y + mosaic.height <= 740.0
  for topic in ["Timetable", "Tins", "Crews", "Changes"] {
    tab.click(topic)
    expect not tab.overflows_horizontally(css("html"))
      and not tab.overflows_horizontally(css("#desk-page"))
  }
}

test "on a phone the map keeps its size, and the wall its place, with or without Return" {
  set_time_limit(120s)
  tab = open_paused(size: (360, 740), has_touch: each(false, true))
  before = tab.bounding_box(css("#mosaic"))
  for control in ["Step", "Step back"] { tab.click(control) }
  expect tab.bounding_box(css("#mosaic")) == before and before.y + before.height <= 740.0
  expect tab.bounding_box(css(".map")).height == 288.0
  expect tab.is_visible("Return to tick 457") and not tab.overflows_horizontally(css("html"))
}

test "whatever has a tooltip can take the keyboard's focus" {
  tab = open_tab("/")
  for control in ["Timetable", "Crews", "Tins", "Follow Asha’s tin, NP 1"] {
    tab.click(control)
    expect tab.count(css("[data-tip]")) > 0
    expect tab.count(css("[data-tip]:not([tabindex]):not(button)")) == 0
  }
}

test "pressing things at random breaks nothing, and loses no tin" {
  set_time_limit(300s)
  tab = open_tab("/")
  tab.set_frame_rate(1)
  tab.run_random_steps(40)
  expect tab.count(css(".tin")) == 50
}
