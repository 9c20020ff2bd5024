import test_tabs { css, open_tab, wait }
import ./helpers { expect_winding_back_the_mahim_run, follow_ekta, has_no_way_back, lengths, mahim_run, open_paused, pin_labels, promised, reading, return_offer, run_to, shared_cells, step_by, tick_of, tile_at }

with test_tabs

test "Undo brings back the stripes that + and − spoiled" {
  set_time_limit(300s)
  tab = open_paused()
  expect has_no_way_back(tab) and return_offer(tab) == []
  for control in ["Lengthen the Island loop", "Shorten the Island loop"] { tab.click(control) }
  run_to(tab, 1176)
  expect shared_cells(tab) == 59
  tab.click("Undo")
  expect reading(tab) == ["Tick 456", "281"] and lengths(tab) == "8 · 13 · 8 · 12"
  expect pin_labels(tab) == ["8 · 13 · 8 · 12 tiles"]
  tab.click("Undo")
  expect lengths(tab) == "8 · 12 · 8 · 12" and tab.count(css(".note")) == 0
  expect has_no_way_back(tab)
  run_to(tab, 1176)
  expect shared_cells(tab) == 0 and return_offer(tab) == ["Return to tick 1176"]
  tab.click("Step")
  expect return_offer(tab) == []
}

test "each tick comes back as it was left, and Return gives back the whole page" {
  set_time_limit(300s)
  tab = open_paused()
  mahim_run(tab)
  tab.click("Meet the crew at Vashi")
  wait(1s)
  before = tab.screen()
  expect_winding_back_the_mahim_run(tab)
  expect tab.texts(css(".advice")) == ["He’s counting the trains…"]
  wait(1s)
  expect tab.screen() == before
}

test "a followed tin is predicted afresh, and its undone tile is gone" {
  set_time_limit(120s)
  tab = follow_ekta()
  tab.click("Add a tile to the Harbour loop")
  run_to(tab, 490)
  expect tile_at(tab, 40, 0) == "nerul" and tab.count(css(".revised")) > 0
  tab.click("Undo")
  expect promised(tab) == ["Tick 478", "Tick 500"]
  expect tab.count(css(".revised")) == 0
  run_to(tab, 490)
  expect tile_at(tab, 39, 10) == "nerul" and tile_at(tab, 40, 0) is none

  // By then her tin is empty, so a fresh prediction only says when it's home.
  tab.click("Return to tick 490")
  expect promised(tab) == ["Tick 504"]
  expect tab.count(css(".revised")) == 0
}

test "going back or returning pauses the city, and ends a Wind on" {
  set_time_limit(120s)
  tab = open_paused()
  tab.set_frame_rate(4)
  tab.click("One more")
  wait(1s)
  for control in ["Undo", "Wind on"] { tab.click(control) }
  control = each("Step back", "Wind back", "Undo", "Return")
  if control == "Undo" { tab.click("Lengthen the Central loop") }
  wait(500ms)
  tab.click(if control == "Return" { css(".return") } else { control })
  landed = tick_of(tab)
  wait(1s)
  expect tick_of(tab) == landed
  tab.click("Play")
  wait(1300ms)
  expect tick_of(tab) == landed + 1
}

test "the keys for going back are in the help sheet, and do nothing with nowhere to go" {
  set_time_limit(120s)
  tab = open_tab("/")
  for key in ["b", "r", "u"] { tab.press(key) }
  expect tab.is_visible("Pause") and return_offer(tab) == []
  tab.click("Lengthen the Island loop")
  step_by(tab, 3)
  tab.press("b")
  expect tick_of(tab) == 458
  tab.press("r")
  expect tick_of(tab) == 456 and lengths(tab) == "8 · 13 · 8 · 12"
  tab.press("u")
  expect lengths(tab) == "8 · 12 · 8 · 12"
  tab.press("?")
  expect tab.texts(css(".shortcuts :is(dt, dd)"))
    .join(" ")
    .contains("Step back one tick B Wind back R Undo the last change U")
}

test "on a phone the map keeps its size, and the wall its place, with or without Return" {
  set_time_limit(120s)
  tab = open_paused(size: (360, 740), has_touch: each(false, true))
  before = tab.bounding_box(css("#mosaic"))
  for control in ["Step", "Step back"] { tab.click(control) }
  expect tab.bounding_box(css("#mosaic")) == before and before.y + before.height <= 740.0
  expect tab.bounding_box(css(".map")).height == 288.0
  expect tab.is_visible("Return to tick 457") and not tab.overflows_horizontally(css("html"))
}
