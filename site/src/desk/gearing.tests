import test_tabs { css, open_tab, wait }

with test_tabs

test "eight and twelve meet regularly, while eight and thirteen drift" {
  tab = open_tab("/")

  // The Western train calls in 4, 12, 20 and 28 ticks, and the Island train in 5, 17, 29 and 41.
  expect tab.texts(css(".mesh-west li"))[..4] == ["13", "5", "9", "13"]
  expect tab.texts(css(".mesh p")).all(text => text == "repeats in 24 ticks")

  // Now the Island train calls in 6, 19, 32 and 45 ticks.
  tab.click("Add a tile to the Island loop")
  expect tab.texts(css(".mesh-west li"))[..5] == ["15", "7", "12", "4", "9"]
  expect tab.texts(css(".mesh-west p")) == ["repeats in 104 ticks"]
  expect tab.texts(css(".mesh h3"))
    == ["Western 8 → Island 13", "Central 8 → Island 13", "Harbour 12 → Central 8"]
}

test "trying a timetable lays its tiles, winds on to show its pattern, and slows down again" {
  tab = open_tab("/")
  tab.set_frame_rate(5)
  tab.click("Lattice")
  expect tab.texts(css(".hub .length")) == ["13", "13", "13", "11"]
  expect tab.attribute("Lattice", "aria-pressed") == "true"
  wait(5400ms)
  expect tab.is_visible("Tick 648")
  wait(1600ms)
  expect tab.is_visible("Tick 650")
}

test "pausing stops the winding for good" {
  tab = open_tab("/")
  tab.click("Wind on")
  tab.click("Pause")
  tab.click("Play")
  wait(1s)
  expect tab.is_visible("Tick 457")
}

test "a loop can be lengthened from the panel, up to eighteen tiles" {
  tab = open_tab("/")
  for _ in 0..6 { tab.click("Lengthen the Harbour loop") }
  tab.click("Shorten the Central loop")
  expect tab.texts(css(".hub .length")) == ["8", "12", "7", "18"]
  expect tab.is_disabled("Lengthen the Harbour loop")
}
