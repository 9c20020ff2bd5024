import test_tabs { css, open_tab }
import ./helpers { lengths, open_paused, return_offer, step_by, tick_of }

with test_tabs

test "the keys do what the help sheet says" {
  set_time_limit(120s)
  tab = open_tab("/")
  tab.press("s")
  expect tab.is_visible("Tick 457") and tab.is_visible("Play")
  tab.press("p")
  tab.press("c")
  expect tab.is_visible("Pause") and tab.is_checked("Chimes")
  tab.click("Tins")
  tab.click("Follow Asha’s tin, NP 1")
  expect tab.count(css(".trail")) == 1
  tab.press("escape")
  expect tab.count(css(".trail")) == 0
  tab.press("?")
  expect tab.is_visible("Step one tick")
  tab.click("Close")
  expect not tab.is_visible("Step one tick")
}

test "the keys for going back are in the help sheet, and do nothing with nowhere to go" {
  set_time_limit(120s)
  tab = open_tab("/")
  for key in ["b", "r", "u"] { tab.press(key) }
  expect tab.is_visible("Pause") and return_offer(tab) == []
  tab.click("Lengthen the Island loop")
  step_by(tab, 3)
  tab.press("b")
  expect tick_of(tab) == 458
  tab.press("r")
  expect tick_of(tab) == 456 and lengths(tab) == "8 · 13 · 8 · 12"
  tab.press("u")
  expect lengths(tab) == "8 · 12 · 8 · 12"
  tab.press("?")
  expect tab.texts(css(".shortcuts :is(dt, dd)"))
    .join(" ")
    .contains("Step back one tick B Wind back R Undo the last change U")
}

test "How it works explains a nudge, and when it's refused" {
  tab = open_paused()
  tab.click("How it works")
  expect tab.has_text(css(".help"), "Nudge, in the Timetable tab, moves one train on a tile")
    and tab.has_text(css(".help"), "dimmed while its next tile has one")
    and tab.has_text(css(".help"), "If a loop has a stop on every tile, lay another tile first.")
}
