import test_tabs { css, open_tab, wait }
import ../helpers { lengths, pin_labels }

with test_tabs

test "tiles are laid and lifted while the trains run" {
  tab = open_tab("/")
  tab.click("Add a tile to the Island loop")
  wait(100ms)
  tab.press_in("Remove a tile from the Western loop", "enter")
  wait(1s)
  expect lengths(tab) == "7 · 13 · 8 · 12"
  expect tab.count(css(".ring.line-island .tile")) == 13
  expect tab.count(css(".ring.line-western .tile")) == 7
  expect pin_labels(tab) == ["7 · 13 · 8 · 12 tiles"] and tab.is_visible("Tick 457")
}

test "a loop can't shrink below six tiles" {
  tab = open_tab("/")
  tab.focus("Remove a tile from the Central loop")
  for _ in 0..4 { tab.press("space") }
  expect tab.texts(css(".hub.line-central .length")) == ["6"]
  expect tab.is_disabled("Remove a tile from the Central loop")
}

test "a handover moves to a marked site, and back" {
  tab = open_tab("/")
  tab.click("Move the handover to Wadala")
  expect tab.texts(css(".nameplate.handover")) == ["Bandra", "Wadala", "Airoli"]
  expect pin_labels(tab) == ["Handover at Wadala"]
  tab.click("Move the handover to Sion")
  expect tab.texts(css(".nameplate.handover")) == ["Bandra", "Sion", "Airoli"]
}
