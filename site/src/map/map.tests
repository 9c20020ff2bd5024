import test_tabs { css, open_tab, wait }

with test_tabs

test "every tin and every carrier on duty is on the map" {
  tab = open_tab("/")
  wait(3s)
  expect tab.count(css(".tin")) == 50 and tab.count(css(".tin.kitchen-nerul")) == 4
  expect tab.count(css(".carrier")) == 21
}
