import test_tabs { BrowserTab, css, wait }
import ../map/map { is_within, open_at, window_of }

with test_tabs

// His tin is on the head of a carrier at Ballard Estate.
fn touch_kabirs_tin(tab: BrowserTab) {
  tab.finger_down(css("#map"), 577.0, 557.0)
  tab.finger_up()
}

test "on a phone, touching a tin puts its times on the screen" {
  set_time_limit(120s)
  (width, height) = each((360, 740), (740, 360))
  tab = open_at(width, height, has_touch: true)
  touch_kabirs_tin(tab)
  for time in ["Tick 457", "Tick 493"] {
    expect tab.bounding_boxes(css("b", text: time))
      .any(box => is_within(box, window_of(width, height)))
  }
}
