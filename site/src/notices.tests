import test_tabs { css, open_tab, wait }
import ./helpers { notices, open_paused, press_nudge, would_miss }

with test_tabs

test "three presses of a dimmed Nudge show one message" {
  set_time_limit(120s)
  tab = open_paused()
  for _ in 0..3 { press_nudge(tab, :central) }
  expect notices(tab) == [would_miss(:central, "Powai")]
}

test "a refused nudge shows for five seconds from the last press, and leaves other notices alone" {
  set_time_limit(120s)
  tab = open_tab("/")
  tab.set_storage_full(true)
  tab.click("Pause")
  tab.set_storage_full(false)
  open_tab("/").click("Pause")
  tab.click("Lengthen the Western loop")
  about_saving = notices(tab)
  expect about_saving.size == 2
  for _ in 0..4 {
    press_nudge(tab, :central)
    for time in [0s, 4s] {
      wait(time)
      expect notices(tab) == [would_miss(:central, "Powai")] + about_saving
    }
  }

  wait(2s)
  expect notices(tab) == about_saving
}

test "a refused nudge shows no button but ×, and no hint about a key" {
  tab = open_paused()
  press_nudge(tab, :central)
  expect tab.texts(css(".toast")) == ["{would_miss(:central, "Powai")} ×"]
  tab.click("Dismiss")
  expect notices(tab) == []
}

test "on a small phone, the notice of a newer wall leaves the map clear" {
  set_time_limit(120s)
  forgotten = open_paused(size: (320, 568), has_touch: true)
  open_tab("/").click("Step")
  forgotten.click("Step")
  wait(1s)
  expect not forgotten.bounding_box(css(".toast")).overlaps(forgotten.bounding_box(css(".map")))
}
