import random
import test_tabs { BrowserTab, css, open_blank_tab, open_tab, role, wait }
import ./helpers {
  expect_winding_back_the_mahim_run, has_handover_at, has_no_way_back, lengths, listed,
  mahim_changes, mahim_run, notices, open_on_save, open_paused, pin_labels, press_nudge,
  press_start_again, promised, reading, return_offer, run_to, tick_of, tile_labels, would_miss,
}
import ./rules/atlas { Line }
import ./rules/run { Run }
import ./rules/samples { forged, missing_tin, play_to, vashi_loan, wrong_desk }

with test_tabs

const unreadable = "This page couldn’t read your saved wall, so it has started fresh."
const cannot_keep = "This page can’t keep your wall, since the browser won’t save it."
const newer_wall = "Another tab has a newer wall, so this one isn't being saved. Keep this wall"

fn saved(tab: BrowserTab) -> Text { tab.stored(:local, save_key) else panic("nothing is saved") }

test "a reload brings back the city, the wall, the list and Return" {
  set_time_limit(300s)
  tab = open_paused()
  mahim_run(tab)
  before = tab.screen()
  for control in ["Tins", "Follow Asha’s tin, NP 1"] { tab.click(control) }
  tab.reload()
  wait(2s)
  expect tab.screen() == before and tab.count(css(".trail")) == 0 and listed(tab) == mahim_changes
  for control in ["Tins", "Follow Neha’s tin, PO 1"] { tab.click(control) }
  expect promised(tab) == ["Tick 732", "Tick 775"]
  tab.click("Undo")
  tab.reload()
  expect tick_of(tab) == 500 and has_handover_at(tab, "Bandra")
  tab.click("Return to tick 700")
  expect reading(tab) == ["Tick 700", "440"] and notices(tab) == []
}

// The page wrote this before it had nudges, so don't write it again.
const older_save: Str = embed "mahim_save.json"

test "a save from before there were nudges reopens as it was, and its run is still saved alike" {
  set_time_limit(300s)
  tab = open_on_save(older_save)
  expect reading(tab) == ["Tick 700", "440"] and tab.is_visible("Play")
  expect listed(tab) == mahim_changes and notices(tab) == []
  press_start_again(tab)
  mahim_run(tab)
  expect saved(tab) == older_save
}

test "Start again says that it's for good, and clears the list, Return and the save" {
  set_time_limit(120s)
  tab = open_paused()
  for control in ["Lengthen the Island loop", "Step", "Step back"] { tab.click(control) }
  tab.set_storage_full(each(false, true))
  tab.click("Start again")
  expect tab.has_text(role(:dialog), "This can’t be undone.")
  tab.click("Clear my wall")
  for _ in 0..2 {
    expect listed(tab) == [] and return_offer(tab) == [] and has_no_way_back(tab)
    expect lengths(tab) == "8 · 12 · 8 · 12"
    tab.reload()
  }
}

test "leaving a paused page loses nothing, whatever was pressed last" {
  set_time_limit(120s)
  tab = open_tab("/")
  tab.click("Fast")
  wait(1s)
  for controls in [
    List.filled(1, "Pause"),
    ["Step"],
    ["Lengthen the Island loop"],
    ["Step back"],
    ["Start again", "Clear my wall"],
  ] {
    for control in controls { tab.click(control) }
    before = tab.screen()
    tab.reload()
    expect tab.screen() == before and before.contains("[Fast, on]") and tab.is_visible("Play")
  }
}

test "leaving a playing page loses under five seconds, and no change, and the city then waits" {
  set_time_limit(120s)
  tab = open_tab("/")
  tab.set_frame_rate(4)
  tab.click("Fast")
  wait(each(2900ms, 5900ms, 11s))
  left_at = tick_of(tab)
  tab.close()
  wait(1h)
  next = open_tab("/")
  expect left_at - 25 < tick_of(next) <= left_at and next.is_visible("Pause")
  next.click("Lengthen the Island loop")
  next.reload()
  expect lengths(next) == "8 · 13 · 8 · 12"
}

test "reduced motion opens a playing run paused" {
  set_time_limit(120s)
  tab = open_tab("/")
  for control in ["Step", "Fast"] { tab.click(control) }
  tab.set_reduced_motion(true)
  tab.reload()
  wait(1s)
  expect tick_of(tab) == 457 and tab.is_visible("Play")
}

test "after a long run and a reload, Undo reaches 6,000 ticks back and no further" {
  set_time_limit(600s)
  var long = Run()
  _ = long.press(:change(:add_tile(:island)))
  play_to(edit long, 1000)
  tab = open_on_save(save.write(long, :slow, false))
  (figures, pins, tiles) = (tab.texts(css(".figure")), pin_labels(tab), tile_labels(tab, 0, 1000))
  _ = long.press(vashi_loan)
  play_to(edit long, 6990)
  tab.store(:local, save_key, save.write(long, :slow, false))
  tab.reload()
  run_to(tab, 7000)
  tab.reload()
  expect reading(tab) == ["Tick 7000", "4,556"] and tab.count(css(".pin")) == 0
  expect listed(tab) == ["Tick 1000 Lent Vashi a carrier"]
  tab.click("Undo")
  expect reading(tab) == ["Tick 1000", "636"] and has_no_way_back(tab)
  expect tab.texts(css(".figure")) == figures and pin_labels(tab) == pins
  expect tile_labels(tab, 0, 1000) == tiles and tiles.size > 400
  expect tab.attribute(css(".pin"), "transform") == "translate(38 0)"
  for control in ["Return to tick 7000", "Step"] { tab.click(control) }
  expect listed(tab) == [] and tab.is_visible("You can go back as far as tick 1001.")
  tab.click("Meet the crew at Vashi")
  expect tab.texts(css(".tally dd"))[0] == "2"
}

test "a save that's cut off halfway isn't used, and the page says so" {
  set_time_limit(300s)
  tab = open_paused()
  mahim_run(tab)
  tab.store(:local, save_key, saved(tab).first_bytes(saved(tab).size / 2))
  tab.reload()
  expect reading(tab) == ["Tick 456", "281"] and notices(tab) == [unreadable]
  tab.click("Pause")
  tab.reload()
  expect notices(tab) == []
}

test "a save with a missing or misdelivered tin, or a huge number, isn't used, and the page says so" {
  set_time_limit(120s)
  (from, to) = each(missing_tin, wrong_desk, (`"total":281`, `"total":9223372036854775807`))
  tab = open_on_save(forged(from, to))
  expect reading(tab) == ["Tick 456", "281"] and notices(tab) == [unreadable]
}

test "if the browser won't save, all else works, and the page says so once" {
  set_time_limit(300s)
  tab = open_blank_tab()
  tab.set_storage_full(true)
  tab.visit("/")
  tab.click("Pause")
  mahim_run(tab)
  expect notices(tab) == [cannot_keep]
  tab.click("Dismiss")
  expect_winding_back_the_mahim_run(tab)
  expect listed(tab) == mahim_changes and notices(tab) == []

  // It goes on trying.
  tab.set_storage_full(false)
  tab.click("Step")
  tab.reload()
  expect tick_of(tab) == 701
}

test "two tabs play at once without mixing, and the one that was kept is what opens next" {
  set_time_limit(120s)
  (one, other) = (open_paused(), open_paused())
  for tab in [one, other] { tab.set_frame_rate(4) }
  one.click("One more")
  other.click("Lattice")
  wait(4s)
  expect lengths(one) == "8 · 13 · 8 · 12" and lengths(other) == "13 · 13 · 13 · 11"
  (first, last) = each((one, other), (other, one))
  first.click("Undo")
  last.click("Pause")
  if last == other { last.click("Keep this wall") }
  (first_screen, last_screen) = (first.screen(), last.screen())
  next = open_tab("/")
  expect next.screen() == last_screen and listed(next).size == 1
  press_start_again(next)
  wait(4s)
  expect first.screen() == first_screen and last.screen() == last_screen
}

fn leave_a_newer_run_in_another_tab() {
  tab = open_paused()
  tab.click("Lengthen the Island loop")
  run_to(tab, 700)
  tab.close()
}

test "a tab that was left playing doesn't overwrite a newer run" {
  set_time_limit(300s)
  forgotten = open_tab("/")
  forgotten.hide()
  leave_a_newer_run_in_another_tab()
  forgotten.show()
  wait(10s)
  expect tick_of(forgotten) == 468 and lengths(forgotten) == "8 · 12 · 8 · 12"
  shown = notices(forgotten)
  forgotten.close()
  next = open_tab("/")
  expect reading(next) == ["Tick 700", "444"] and next.is_visible("Play")
  expect lengths(next) == "8 · 13 · 8 · 12"
  expect listed(next) == ["Tick 456 Laid a tile on the Island loop"]
  expect shown == [newer_wall] and notices(next) == []
}

test "a Step in a forgotten tab doesn't overwrite a newer run, until Keep this wall is pressed" {
  set_time_limit(300s)
  forgotten = open_paused()
  forgotten.click("Step")
  leave_a_newer_run_in_another_tab()
  forgotten.click("Step")
  between = open_tab("/")
  expect reading(between) == ["Tick 700", "444"]
  between.close()
  expect tick_of(forgotten) == 458 and notices(forgotten) == [newer_wall]
  forgotten.click("Keep this wall")
  expect notices(forgotten) == []
  next = open_tab("/")
  expect reading(next) == ["Tick 458", "283"] and listed(next) == []
}

test "merely opening or playing puts no tab behind" {
  set_time_limit(120s)
  first = open_paused()
  first.set_frame_rate(4)
  first.click("Play")
  second = open_tab("/")
  wait(10s)
  expect notices(first) == [] and notices(second) == []
  second.close()
  for control in ["Pause", "Lengthen the Island loop"] { first.click(control) }
  expect notices(first) == []
  first.reload()
  expect lengths(first) == "8 · 13 · 8 · 12"
}

test "Chimes, a crew, a followed tin and a refused nudge aren't saved, and put no tab behind" {
  set_time_limit(120s)
  (first, second) = (open_paused(), open_paused())
  for control in [
    "Chimes",
    "Meet the crew at Vashi",
    "Tins",
    "Follow Asha’s tin, NP 1",
    "Timetable",
  ] {
    second.click(control)
  }

  press_nudge(second, :central)
  first.click("Step")
  expect tick_of(first) == 457 and notices(first) == []
  second.click("Lengthen the Island loop")
  expect notices(second) == [newer_wall, would_miss(:central, "Powai")]
  next = open_tab("/")
  expect tick_of(next) == 457 and lengths(next) == "8 · 12 · 8 · 12"
}

test "a dismissed notice of a newer wall stays away during play, and comes back for a press" {
  set_time_limit(120s)
  (forgotten, newer) = (open_tab("/"), open_paused())
  wait(4s)
  forgotten.click("Dismiss")
  wait(7s)
  expect notices(forgotten) == []
  forgotten.click("Lengthen the Island loop")
  expect notices(forgotten) == [newer_wall] and pressed_in_save(newer) == pressed_in(newer)
}

test "a press that the browser won't save puts no tab behind until it's saved" {
  set_time_limit(120s)
  (first, second) = (open_tab("/"), open_tab("/"))

  // Chromium holds 5 Mi characters, so the ballast leaves room for a stamp but not for a save.
  if each(true, false) {
    first.set_storage_full(true)
  } else {
    first.store(:local, "ballast", "x".repeat(5 * 1024 * 1024 - 1000))
  }

  first.click("Lengthen the Island loop")
  expect notices(first) == [cannot_keep]
  first.hide()
  first.set_storage_full(false)
  first.store(:local, "ballast", none)
  wait(4s)
  expect notices(second) == []
  first.show()
  wait(4s)
  expect notices(second) == [newer_wall] and pressed_in_save(first).changes == 1
}

test "a press is kept from other tabs even after the browser's storage has been emptied" {
  set_time_limit(120s)
  first = open_tab("/")
  first.click("Lengthen the Island loop")
  for key in first.stored_keys(:local) { first.store(:local, key, none) }
  second = open_tab("/")
  second.hide()
  wait(4s)
  first.hide()
  second.show()
  wait(4s)
  expect notices(first) == [] and notices(second) == [newer_wall]
  expect pressed_in_save(first).changes == 1
}

type Move = lay | nudge | step | step_back | play_or_pause | pass_time | reload | keep | start_again

// What presses decide: the loops' lengths, the number of changes, and the tick if it's paused.
data Pressed { lengths: Text, changes: Int, paused_at: Int? }

fn pressed_in(tab: BrowserTab) -> Pressed {
  changes = listed(tab).size
  tab.click("Timetable")
  paused_at = if tab.is_visible("Play") { some(tick_of(tab)) } else { none }
  Pressed { lengths: lengths(tab), changes, paused_at }
}

fn pressed_in_save(tab: BrowserTab) -> Pressed {
  visit = save.read(saved(tab)) else panic("the save can't be read")
  tracks = visit.run.present.now.works.city.railway
  Pressed {
    lengths: Line.all.map(line => "{tracks.track(line).length}").join(" · "),
    changes: visit.run.entries().size,
    paused_at: if visit.is_playing { none } else { visit.run.tick() },
  }
}

// Returns false if there was nothing to press.
fn press(tab: BrowserTab, controls: [Text]) -> Bool {
  if tab.count(controls[0]) == 0 or tab.is_disabled(controls[0]) { return false }
  for control in controls { tab.click(control) }
  true
}

test "whatever three tabs do, the save has the last press of a tab that wasn't behind" {
  set_time_limit(600s)
  var draws = random.new(each(1, 2, 3))
  tabs = [open_tab("/"), open_tab("/"), open_tab("/")]
  for tab in tabs { tab.set_frame_rate(2) }
  wait(4s)
  var newest = pressed_in(tabs[0]), is_behind = [false; 3], is_told = [false; 3]
  for _ in 0..50 {
    (at, move, line) =
      (draws.below(3), Move.all[draws.below(Move.all.size)], Line.all[draws.below(4)])
    tab = tabs[at]
    is_pressed = match move {
      :lay => press(tab, ["Lengthen the {line.title} loop"])
      :nudge => press(tab, ["Nudge the {line.title} train"])
      :step => press(tab, ["Step"])
      :step_back => press(tab, ["Step back"])
      :play_or_pause => press(tab, [css(".play")])
      :keep => press(tab, ["Keep this wall"])
      :start_again => press(tab, ["Start again", "Clear my wall"])
      :pass_time => {
        wait(4s)
        for index, other in tabs {
          if is_behind[index] and other.is_visible("Pause") { is_told[index] = true }
        }

        false
      }
      :reload => {
        tab.reload()
        expect pressed_in(tab) == newest
        false
      }
    }

    if move == :reload or (is_pressed and move is :keep | :start_again) { is_behind[at] = false }
    if is_pressed or move == :reload { is_told[at] = is_behind[at] }
    if is_pressed and not is_behind[at] {
      newest = pressed_in(tab)
      for index in 0..3 { is_behind[index] = index != at }
    }

    expect pressed_in_save(tab) == newest
    for index, other in tabs {
      expect notices(other) == if is_told[index] { List<Text>.filled(1, newer_wall) } else { [] }
    }
  }
}

test "once the oldest ticks are being forgotten, neither the memory nor the save grows" {
  set_time_limit(600s)
  var long = Run()
  play_to(edit long, 10_700)
  tab = open_on_save(save.write(long, :slow, false))
  run_to(tab, 11_900)
  (memory, size) = (tab.memory(), saved(tab).size)
  run_to(tab, 13_100)

  // Keeping even one more snapshot would take over 100 KB.
  expect tab.memory() < memory + 50_000 and saved(tab).size < size + 100
}
