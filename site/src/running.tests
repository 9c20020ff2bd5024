import test_tabs { BrowserTab, css, open_tab, wait }
import ./desk/tins { follow_ekta }
import ./map/map { open_at }
import ./mosaic { tile_at }

with test_tabs

pub fn open_paused() -> BrowserTab {
  tab = open_tab("/")
  tab.click("Pause")
  tab.set_frame_rate(4)
  tab
}

pub fn tick_of(tab: BrowserTab) -> Int {
  tab.texts(css(".clock"))[0].strip_prefix("Tick ")?.to_int() else panic("the clock has no tick")
}

// Plays at 40 ticks a second to just short of a tick, and steps the rest of the way.
pub fn run_to(tab: BrowserTab, tick: Int) {
  while tick - tick_of(tab) > 20 {
    frames = (tick - tick_of(tab)) / 10
    tab.click("Express")
    wait(250ms * frames)
    tab.click("Pause")
  }

  while tick_of(tab) < tick { tab.press("s") }
  expect tick_of(tab) == tick
}

// The clock, and the lunches that have been delivered.
pub fn reading(tab: BrowserTab) -> List<Text> { tab.texts(css(".clock, .figure:first-child b")) }

pub fn lengths(tab: BrowserTab) -> Text { tab.texts(css(".hub .length")).join(" · ") }

pub fn has_handover_at(tab: BrowserTab, site: Str) -> Bool {
  tab.texts(css(".nameplate")).has(site)
}

pub fn return_offer(tab: BrowserTab) -> List<Text> { tab.texts(css(".return")) }

pub fn has_no_way_back(tab: BrowserTab) -> Bool {
  ["Step back", "Wind back", "Undo"].all(button => tab.is_disabled(button))
}

pub fn lend_to_vashi(tab: BrowserTab) {
  for control in ["Meet the crew at Vashi", "Lend a carrier", "Timetable"] { tab.click(control) }
}

pub fn mahim_run(tab: BrowserTab) {
  run_to(tab, 470)
  lend_to_vashi(tab)
  run_to(tab, 500)
  tab.click("Move the handover to Mahim")
  run_to(tab, 700)
  expect reading(tab) == ["Tick 700", "440"]
}

pub fn shared_cells(tab: BrowserTab) -> Int { tab.count(css(".tessera:nth-child(2)")) }

test "Undo brings back the stripes that + and − spoiled" {
  set_time_limit(300s)
  tab = open_paused()
  expect has_no_way_back(tab) and return_offer(tab) == []
  for control in ["Lengthen the Island loop", "Shorten the Island loop"] { tab.click(control) }
  run_to(tab, 1176)
  expect shared_cells(tab) == 59
  tab.click("Undo")
  expect reading(tab) == ["Tick 456", "281"] and lengths(tab) == "8 · 13 · 8 · 12"
  expect tab.texts(css(".note text")) == ["8 · 13 · 8 · 12 tiles"]
  tab.click("Undo")
  expect lengths(tab) == "8 · 12 · 8 · 12" and tab.count(css(".note")) == 0
  expect has_no_way_back(tab)
  run_to(tab, 1176)
  expect shared_cells(tab) == 0 and return_offer(tab) == ["Return to tick 1176"]
  tab.click("Step")
  expect return_offer(tab) == []
}

pub fn expect_winding_back_the_mahim_run(tab: BrowserTab) {
  tab.click("Wind back")
  expect reading(tab) == ["Tick 508", "317"]
  for _ in 0..8 { tab.click("Step back") }
  expect reading(tab) == ["Tick 500", "312"] and has_handover_at(tab, "Mahim")
  for control in ["Step back", "Meet the crew at Vashi"] { tab.click(control) }
  expect reading(tab) == ["Tick 499", "311"] and has_handover_at(tab, "Bandra")
  expect tab.texts(css(".tally dd"))[0] == "2"
  tab.click("Wind back")
  expect reading(tab) == ["Tick 456", "281"]
  expect tab.texts(css(".tally dd"))[0] == "1" and tab.is_visible("6 spare")
  tab.click("Return to tick 700")
  expect tab.texts(css(".figure")) == ["440 delivered", "34.1 ticks to a desk, lately"]
  expect return_offer(tab) == []
}

test "each tick comes back as it was left, and Return gives back the whole page" {
  set_time_limit(300s)
  tab = open_paused()
  mahim_run(tab)
  tab.click("Meet the crew at Vashi")
  wait(1s)
  before = tab.screen()
  expect_winding_back_the_mahim_run(tab)
  expect tab.texts(css(".advice")) == ["He’s counting the trains…"]
  wait(1s)
  expect tab.screen() == before
}

test "a followed tin is predicted afresh, and its undone tile is gone" {
  set_time_limit(120s)
  tab = follow_ekta()
  tab.click("Add a tile to the Harbour loop")
  run_to(tab, 490)
  expect tile_at(tab, 40, 0) == "nerul" and tab.count(css(".revised")) > 0
  tab.click("Undo")
  expect tab.texts(css(".promise b")) == ["Tick 478", "Tick 500"]
  expect tab.count(css(".revised")) == 0
  run_to(tab, 490)
  expect tile_at(tab, 39, 10) == "nerul" and tile_at(tab, 40, 0) is none

  // By then her tin is empty, so a fresh prediction only says when it's home.
  tab.click("Return to tick 490")
  expect tab.texts(css(".promise b")) == ["Tick 504"]
  expect tab.count(css(".revised")) == 0
}

test "going back or returning pauses the city, and ends a Wind on" {
  set_time_limit(120s)
  tab = open_paused()
  tab.click("One more")
  wait(1s)
  for control in ["Undo", "Wind on"] { tab.click(control) }
  control = each("Step back", "Wind back", "Undo", "Return")
  if control == "Undo" { tab.click("Lengthen the Central loop") }
  wait(500ms)
  tab.click(if control == "Return" { css(".return") } else { control })
  landed = tick_of(tab)
  wait(1s)
  expect tick_of(tab) == landed
  tab.click("Play")
  wait(1300ms)
  expect tick_of(tab) == landed + 1
}

test "the keys for going back are in the help sheet, and do nothing with nowhere to go" {
  set_time_limit(120s)
  tab = open_tab("/")
  for key in ["b", "r", "u"] { tab.press(key) }
  expect tab.is_visible("Pause") and return_offer(tab) == []
  tab.click("Lengthen the Island loop")
  for key in ["s", "s", "s", "b"] { tab.press(key) }
  expect tick_of(tab) == 458
  tab.press("r")
  expect tick_of(tab) == 456 and lengths(tab) == "8 · 13 · 8 · 12"
  tab.press("u")
  expect lengths(tab) == "8 · 12 · 8 · 12"
  tab.press("?")
  expect tab.texts(css(".shortcuts :is(dt, dd)"))
    .join(" ")
    .contains("Step back one tick B Wind back R Undo the last change U")
}

test "on a phone the map keeps its size, and the wall its place, with or without Return" {
  set_time_limit(120s)
  tab = open_at(360, 740, has_touch: each(false, true))
  before = tab.bounding_box(css("#mosaic"))
  for control in ["Step", "Step back"] { tab.click(control) }
  expect tab.bounding_box(css("#mosaic")) == before and before.y + before.height <= 740.0
  expect tab.bounding_box(css(".map")).height == 288.0
  expect tab.is_visible("Return to tick 457") and not tab.overflows_horizontally(css("html"))
}
