import test_tabs { css, open_tab }

with test_tabs

test "each loop shows its tiles, and its train moves one tile a tick" {
  tab = open_tab("/")
  expect tab.count(css(".ring.line-western .tile")) == 8
  expect tab.count(css(".ring.line-island .tile")) == 12
  for (island, western) in [("195.00", "-67.50"), ("225.00", "-112.50")] {
    tab.click("Step")
    expect tab.count(css(".train.line-island[transform*='rotate({island})']")) == 1
    expect tab.count(css(".train.line-western[transform*='rotate({western})']")) == 1
  }
}
