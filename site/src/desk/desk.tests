import test_tabs { BrowserTab, css, wait }
import ../helpers {
  is_within, open_paused, sizes_with_panel_below, sizes_with_panel_beside, window_of,
}

with test_tabs

// What's wrong with the switch, its name and the two buttons at the foot of the panel.
fn foot_faults(tab: BrowserTab, width: Int, height: Int) -> List<Text> {
  tab.resize(width, height)
  tab.scroll_by(css(".desk > footer"), 0.0, 2000.0)
  wait(500ms)
  parts = css(".desk > footer > *")
  boxes = tab.bounding_boxes(parts)
  var faults = List<Text>()
  if tab.overflows_horizontally(parts) { faults.push("words spill out") }
  if boxes.any(box => boxes.count(other => other.overlaps(box)) > 1) { faults.push("overlap") }
  if not boxes.all(box => is_within(box, window_of(width, height))) { faults.push("off screen") }
  if tab.overflows_horizontally(css("html")) { faults.push("scrolls sideways") }
  faults.map(fault => "{fault} at {width}×{height}")
}

test "at 320 px, Chimes isn't printed over How it works" {
  set_time_limit(120s)
  expect foot_faults(open_paused(size: (320, 568), has_touch: each(true, false)), 320, 568) == []
}

test "from 320 px up, everything at the foot of the panel can be read and pressed" {
  set_time_limit(300s)
  tab = open_paused(size: (320, 568), has_touch: each(true, false))
  narrow = List.filled_by(12, index => (320 + 5 * Int(index), 568))
  var faults = List<Text>()
  for (width, height) in narrow + sizes_with_panel_below + sizes_with_panel_beside {
    faults.append(foot_faults(tab, width, height))
  }

  expect faults == []
  tab.resize(320, 568)
  for control in ["Chimes", "How it works", "Close", "Start again"] { tab.tap(control) }
  expect tab.is_visible("Clear my wall")
  tab.tap("Clear my wall")
  expect tab.is_checked("Chimes")
}
