import test_tabs { css, open_tab, wait }

with test_tabs

test "time runs, pauses and steps" {
  tab = open_tab("/")
  wait(2s)
  expect tab.is_visible("Tick 458")
  tab.click("Pause")
  wait(5s)
  expect tab.is_visible("Tick 458")
  tab.click("Step")
  expect tab.is_visible("Tick 459") and tab.is_visible("Play")
  tab.click("Fast")
  wait(1100ms)
  expect tab.is_visible("Tick 464")
}

test "each loop shows its tiles, and its train moves one tile a tick" {
  tab = open_tab("/")
  expect tab.count(css(".ring.line-western .tile")) == 8
  expect tab.count(css(".ring.line-island .tile")) == 12
  for (island, western) in [("195.00", "-67.50"), ("225.00", "-112.50")] {
    tab.click("Step")
    expect tab.count(css(".train.line-island[transform*='rotate({island})']")) == 1
    expect tab.count(css(".train.line-western[transform*='rotate({western})']")) == 1
  }
}

test "every tin and every carrier on duty is on the map" {
  tab = open_tab("/")
  wait(3s)
  expect tab.count(css(".tin")) == 50 and tab.count(css(".tin.kitchen-nerul")) == 4
  expect tab.count(css(".carrier")) == 21
}
