import test_tabs { open_tab, wait }

with test_tabs

test "lunches go on arriving with the chimes on" {
  set_time_limit(120s)
  tab = open_tab("/")
  expect not tab.is_checked("Chimes")
  tab.click("Chimes")
  wait(2s)
  expect tab.is_checked("Chimes") and tab.is_visible("283 delivered")
}
