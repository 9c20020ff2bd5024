import test_tabs { css, wait }
import ../helpers {
  has_handover_at, lengths, listed, mahim_changes, mahim_run, open_on_save, open_paused, pin_labels,
  reading, return_offer, run_to, tick_of,
}
import ../rules/run { Run }
import ../rules/samples { play_to }
import ../rules/save

with test_tabs

test "pressing a change goes back to just before it, and playing on doesn't repeat it" {
  set_time_limit(300s)
  tab = open_paused()
  mahim_run(tab)
  expect listed(tab) == mahim_changes
  tab.click("Undo")
  expect tick_of(tab) == 500 and has_handover_at(tab, "Bandra")
  run_to(tab, 700)
  expect reading(tab) == ["Tick 700", "447"] and listed(tab) == mahim_changes[1..]
  tab.click("Return to tick 700")
  expect reading(tab) == ["Tick 700", "440"] and listed(tab) == mahim_changes
  tab.click("Tick 470 Lent Vashi a carrier")
  expect reading(tab) == ["Tick 470", "290"] and tab.is_focused(css(".changes"))
  run_to(tab, 700)
  expect reading(tab) == ["Tick 700", "445"] and listed(tab) == []
}

test "a timetable is one change, and a press that changed nothing is none" {
  set_time_limit(120s)
  tab = open_paused()
  tab.set_frame_rate(4)
  tab.click("Smooth")
  wait(500ms)
  expect listed(tab) == [] and tab.has_text(css(".desk"), "There are no changes to undo.")
  for control in ["Timetable", "Lattice"] { tab.click(control) }
  pressed_at = tick_of(tab)
  wait(1s)
  expect listed(tab) == ["Tick {pressed_at} Tried Lattice, with 13 · 13 · 13 · 11 tiles"]
  tab.click("Undo")
  expect tick_of(tab) == pressed_at and tab.is_visible("Play") and lengths(tab) == "8 · 12 · 8 · 12"
  for control in ["Crews", "Bandra 2-tick walk"] { tab.click(control) }
  expect listed(tab) == [] and return_offer(tab).size == 1
  tab.click("Add a tile to the Central loop")
  expect return_offer(tab) == []
}

test "changes on one tick are told apart, and name a handover as it was then" {
  set_time_limit(120s)
  tab = open_paused()
  for control in [
    "Crews", "Lend a carrier", "Mahim 4-tick walk", "Call one back",
    "Add a tile to the Island loop", "Remove a tile from the Harbour loop",
  ] {
    tab.click(control)
  }

  expect listed(tab) == [
    "Tick 456 Lifted a tile from the Harbour loop",
    "Tick 456 Laid a tile on the Island loop",
    "Tick 456 Called a carrier back from Mahim",
    "Tick 456 Moved Bandra’s handover to Mahim",
    "Tick 456 Lent Bandra a carrier",
  ]
  tab.click("Tick 456 Called a carrier back from Mahim")
  expect listed(tab).size == 2 and lengths(tab) == "8 · 12 · 8 · 12"
  expect pin_labels(tab) == ["Handover at Mahim"]
}

test "a list of 6,000 changes draws only those in view, and still leads back" {
  set_time_limit(300s)
  var busy = Run()
  for tick in 457..=6456 {
    _ = busy.press(:timetable(if tick % 2 == 0 { :smooth } else { :lattice }))
    play_to(edit busy, tick)
  }

  tab = open_on_save(save.write(busy, :slow, false))
  tab.resize(1440, 900)
  expect tab.bounding_box(css("#desk-page")).height < 900.0 and listed(tab).size < 100
  tab.click("Tick 6452 Tried Lattice, with 13 · 13 · 13 · 11 tiles")
  expect tick_of(tab) == 6452 and lengths(tab) == "8 · 12 · 8 · 12"
}
