import test_tabs { css, open_tab, wait }
import ./helpers { press_start_again }

with test_tabs

test "time runs, pauses and steps" {
  tab = open_tab("/")
  wait(2s)
  expect tab.is_visible("Tick 458")

  // Halfway through a tick, the trains have all but reached their next tiles.
  tab.click("Pause")
  wait(5s)
  expect tab.is_visible("Tick 459")
  tab.click("Step")
  expect tab.is_visible("Tick 460") and tab.is_visible("Play")
  tab.click("Fast")
  wait(1100ms)
  expect tab.is_visible("Tick 465")
}

test "each loop shows its tiles, and its train moves one tile a tick" {
  tab = open_tab("/")
  expect tab.count(css(".ring.line-western .tile")) == 8
  expect tab.count(css(".ring.line-island .tile")) == 12
  for (island, western) in [("195.00", "-67.50"), ("225.00", "-112.50")] {
    tab.click("Step")
    expect tab.count(css(".train.line-island[transform*='rotate({island})']")) == 1
    expect tab.count(css(".train.line-western[transform*='rotate({western})']")) == 1
  }
}

test "every tin and every carrier on duty is on the map" {
  tab = open_tab("/")
  wait(3s)
  expect tab.count(css(".tin")) == 50 and tab.count(css(".tin.kitchen-nerul")) == 4
  expect tab.count(css(".carrier")) == 21
}

test "the map and the wall both fit on a phone's first screen" {
  set_time_limit(120s)
  tab = open_tab("/")
  tab.resize(360, 740)
  (map, mosaic) = (tab.bounding_box(css("#map")), tab.bounding_box(css("#mosaic")))
  expect map.height > 220.0 and mosaic.y + mosaic.height <= 740.0
  for topic in ["Timetable", "Tins", "Crews", "Changes"] {
    tab.click(topic)
    expect not tab.overflows_horizontally(css("html"))
      and not tab.overflows_horizontally(css("#desk-page"))
  }
}

test "lunches go on arriving with the chimes on" {
  set_time_limit(120s)
  tab = open_tab("/")
  expect not tab.is_checked("Chimes")
  tab.click("Chimes")
  wait(2s)
  expect tab.is_checked("Chimes") and tab.is_visible("283 delivered")
}

test "the keys do what the help sheet says" {
  set_time_limit(120s)
  tab = open_tab("/")
  tab.press("s")
  expect tab.is_visible("Tick 457") and tab.is_visible("Play")
  tab.press("p")
  tab.press("c")
  expect tab.is_visible("Pause") and tab.is_checked("Chimes")
  tab.click("Tins")
  tab.click("Follow Asha’s tin, NP 1")
  expect tab.count(css(".trail")) == 1
  tab.press("escape")
  expect tab.count(css(".trail")) == 0
  tab.press("?")
  expect tab.is_visible("Step one tick")
  tab.click("Close")
  expect not tab.is_visible("Step one tick")
}

test "whatever has a tooltip can take the keyboard's focus" {
  tab = open_tab("/")
  for control in ["Timetable", "Crews", "Tins", "Follow Asha’s tin, NP 1"] {
    tab.click(control)
    expect tab.count(css("[data-tip]")) > 0
    expect tab.count(css("[data-tip]:not([tabindex]):not(button)")) == 0
  }
}

test "starting again, even in the middle of winding on, puts everything back" {
  tab = open_tab("/")
  tab.click("Lattice")
  tab.click("Tins")
  tab.click("Follow Asha’s tin, NP 1")
  wait(200ms)
  press_start_again(tab)
  wait(600ms)
  expect tab.is_visible("Tick 456") and tab.is_visible("281 delivered")
  expect tab.count(css(".tile")) == 40 and tab.count(css(".note, .trail")) == 0
}

test "pressing things at random breaks nothing, and loses no tin" {
  set_time_limit(300s)
  tab = open_tab("/")
  tab.set_frame_rate(1)
  tab.run_random_steps(40)
  expect tab.count(css(".tin")) == 50
}
