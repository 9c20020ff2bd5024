import test_tabs { BoundingBox, BrowserTab, css, open_blank_tab }

with test_tabs

// A fresh page, paused at tick 456. A touch screen gets larger text and buttons.
pub fn open_at(width: Int, height: Int, has_touch: Bool = false) -> BrowserTab {
  tab = open_blank_tab()
  if has_touch { tab.add_touch_screen() }
  tab.resize(width, height)
  tab.visit("/")
  tab.press("p")
  tab
}

test "in a small window, the zoom buttons leave Belapur's name clear" {
  set_time_limit(120s)
  tab = open_at(960, 560)
  expect not tab.bounding_box("Zoom in").overlaps(tab.bounding_box("Meet the crew at Belapur"))
}
