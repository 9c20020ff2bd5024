import test_tabs { css, open_tab, wait }
import ./helpers {
  lengths, open_paused, pin_labels, press_start_again, reading, tick_of, tile_labels,
}

with test_tabs

test "README.md's first try runs as it's shown there" {
  set_time_limit(120s)
  tab = open_tab("/")
  tab.set_frame_rate(10)
  wait(2s)
  tab.click("Pause")
  press_start_again(tab)
  expect reading(tab) == ["Tick 456", "281"]
  stripes = tile_labels(tab, 400, 648)
  tab.click("One more")
  wait(5s)
  expect tick_of(tab) == 648 and lengths(tab) == "8 · 13 · 8 · 12"
  expect pin_labels(tab) == ["8 · 13 · 8 · 12 tiles"]

  // Juhu's lunches now come a row lower in each column, and Nerul's stay in theirs.
  for tick in 497..648 by 13 {
    expect tile_labels(tab, tick, tick).any(label => label.ends_with("from Juhu"))
  }

  for tick in 466..648 by 12 {
    expect tile_labels(tab, tick, tick).any(label => label.ends_with("from Nerul"))
  }

  tab.click("Undo")
  expect tick_of(tab) == 456 and tab.is_visible("Play")
  expect tile_labels(tab, 400, 648) == stripes and pin_labels(tab) == []
}

test "the map and the wall both fit on a phone's first screen" {
  set_time_limit(120s)
  tab = open_tab("/")
  tab.resize(360, 740)
  (map, mosaic) = (tab.bounding_box(css("#map")), tab.bounding_box(css("#mosaic")))
  expect map.height > 220.0 and mosaic.y + mosaic.height <= 740.0
  for topic in ["Timetable", "Tins", "Crews", "Changes"] {
    tab.click(topic)
    expect not tab.overflows_horizontally(css("html"))
      and not tab.overflows_horizontally(css("#desk-page"))
  }
}

test "on a phone the map keeps its size, and the wall its place, with or without Return" {
  set_time_limit(120s)
  tab = open_paused(size: (360, 740), has_touch: each(false, true))
  before = tab.bounding_box(css("#mosaic"))
  for control in ["Step", "Step back"] { tab.click(control) }
  expect tab.bounding_box(css("#mosaic")) == before and before.y + before.height <= 740.0
  expect tab.bounding_box(css(".map")).height == 288.0
  expect tab.is_visible("Return to tick 457") and not tab.overflows_horizontally(css("html"))
}

test "whatever has a tooltip can take the keyboard's focus" {
  tab = open_tab("/")
  for control in ["Timetable", "Crews", "Tins", "Follow Asha’s tin, NP 1"] {
    tab.click(control)
    expect tab.count(css("[data-tip]")) > 0
    expect tab.count(css("[data-tip]:not([tabindex]):not(button)")) == 0
  }
}

test "pressing things at random breaks nothing, and loses no tin" {
  set_time_limit(300s)
  tab = open_tab("/")
  tab.set_frame_rate(1)
  tab.run_random_steps(40)
  expect tab.count(css(".tin")) == 50
}
