import test_tabs { BoundingBox, BrowserTab, css, open_tab, wait }
import ./helpers {
  expect_winding_back_the_mahim_run, follow_ekta, has_no_way_back, lengths, listed, mahim_run,
  notices, open_paused, pin_labels, press_nudge, press_start_again, promised, reading, return_offer,
  rotations, run_to, shared_cells, step_by, tick_of, tile_at, traffic, turned, would_miss,
}

with test_tabs

// Playing and pausing

test "time runs, pauses and steps" {
  tab = open_tab("/")
  wait(2s)
  expect tab.is_visible("Tick 458")

  // Halfway through a tick, the trains have all but reached their next tiles.
  tab.click("Pause")
  wait(5s)
  expect tab.is_visible("Tick 459")
  tab.click("Step")
  expect tab.is_visible("Tick 460") and tab.is_visible("Play")
  tab.click("Fast")
  wait(1100ms)
  expect tab.is_visible("Tick 465")
}

fn play_for(tab: BrowserTab, time: Duration) {
  tab.click("Play")
  wait(time)
  tab.click("Pause")
}

test "paused late in a tick, a train that's shown at its stop can be nudged on from it" {
  set_time_limit(300s)
  tab = open_tab("/")
  tab.click("Step")
  play_for(tab, 600ms)
  expect reading(tab) == ["Tick 458", "283"]
  expect tab.count(css(".train.line-island[transform*='rotate(225.00)']")) == 1
  before = traffic(tab)
  tab.reload()
  expect traffic(tab) == before
  tab.click("Nudge the Island train")
  expect listed(tab) == ["Tick 458 Nudged the Island train"]
  run_to(tab, 700)
  expect reading(tab) == ["Tick 700", "442"]
}

test "paused early, a train goes back to its tile, and paused late it can't be nudged onto a stop" {
  set_time_limit(120s)
  tab = open_paused()
  at_rest = traffic(tab)
  play_for(tab, 100ms)
  expect tick_of(tab) == 456
    and traffic(tab) == at_rest
    and not tab.is_disabled("Nudge the Island train")
  play_for(tab, 600ms)
  expect reading(tab) == ["Tick 457", "282"] and tab.is_disabled("Nudge the Island train")
  before = traffic(tab)
  press_nudge(tab, :island)
  wait(1s)
  expect notices(tab) == [would_miss(:island, "Nariman Point")] and traffic(tab) == before
}

test "a Pause that settles on the next tick ends a Return, and one that settles back doesn't" {
  tab = open_paused()
  for control in ["Nudge the Island train", "Undo"] { tab.click(control) }
  expect return_offer(tab) == ["Return to tick 456"]
  if each(true, false) {
    play_for(tab, 100ms)
    expect tick_of(tab) == 456 and return_offer(tab) == ["Return to tick 456"]
  } else {
    play_for(tab, 600ms)
    expect reading(tab) == ["Tick 457", "282"] and return_offer(tab) == []
  }
}

// Where each carrier is drawn, and all that the page says.
fn rest_of_page(tab: BrowserTab) -> (List<BoundingBox>, Text) {
  (tab.bounding_boxes(css(".carrier")), tab.screen())
}

test "paused at any moment, the page is as if stepped to the tick that the trains were nearest" {
  set_time_limit(300s)
  (start, tick_ms) = each(("Slow", 800), ("Fast", 200), ("Express", 25), ("Wind on", 25))
  (tab, stepped) = (open_paused(), open_tab("/", browser: "other"))
  for control in [start, "Pause"] { stepped.click(control) }
  for sixteenths in 1..=16 {
    tab.click(start)
    wait(17ms + Duration.from_ms(tick_ms * sixteenths / 16))
    shown = rotations(tab)
    if sixteenths % 2 == 0 { tab.click("Pause") } else { tab.press("p") }

    // The Island's tiles are 30 degrees long.
    expect turned(tab, shown)[1].abs() <= 15
    step_by(stepped, tick_of(tab) - tick_of(stepped))
    expect traffic(tab) == traffic(stepped) and rest_of_page(tab) == rest_of_page(stepped)
  }
}

// Winding on

test "trying a timetable lays its tiles, winds on to show its pattern, and slows down again" {
  tab = open_tab("/")
  tab.set_frame_rate(5)
  tab.click("Lattice")
  expect lengths(tab) == "13 · 13 · 13 · 11"
  expect tab.attribute("Lattice", "aria-pressed") == "true"
  wait(5400ms)
  expect tab.is_visible("Tick 648")
  wait(1600ms)
  expect tab.is_visible("Tick 650")
}

test "a timetable winds on sixteen columns, and is one change that Undo takes back" {
  set_time_limit(120s)
  tab = open_paused()
  tab.click("One fewer")
  wait(4900ms)
  tab.click("Pause")
  expect reading(tab) == ["Tick 648", "410"] and pin_labels(tab) == ["8 · 11 · 8 · 12 tiles"]
  expect listed(tab) == ["Tick 456 Tried One fewer, with 8 · 11 · 8 · 12 tiles"]
  tab.click("Undo")
  expect tick_of(tab) == 456 and lengths(tab) == "8 · 12 · 8 · 12"
  expect return_offer(tab) == ["Return to tick 648"]
}

test "the W key winds on sixteen columns, and the city then plays at the chosen speed" {
  set_time_limit(120s)
  tab = open_paused()
  tab.press("w")
  wait(5s)
  expect reading(tab) == ["Tick 648", "409"]
  expect tab.is_visible("Pause") and tab.attribute("Slow", "aria-pressed") == "true"
  wait(800ms)
  expect tick_of(tab) == 649
}

test "pausing ends a Wind on, and Play doesn't resume it" {
  tab = open_tab("/")
  tab.click("Wind on")
  tab.click("Pause")
  tab.click("Play")
  wait(1s)
  expect tab.is_visible("Tick 457")
}

// Going back

test "Undo brings back the stripes that + and − spoiled" {
  set_time_limit(300s)
  tab = open_paused()
  expect has_no_way_back(tab) and return_offer(tab) == []
  for control in ["Lengthen the Island loop", "Shorten the Island loop"] { tab.click(control) }
  run_to(tab, 1176)
  expect shared_cells(tab) == 59
  tab.click("Undo")
  expect reading(tab) == ["Tick 456", "281"] and lengths(tab) == "8 · 13 · 8 · 12"
  expect pin_labels(tab) == ["8 · 13 · 8 · 12 tiles"]
  tab.click("Undo")
  expect lengths(tab) == "8 · 12 · 8 · 12" and tab.count(css(".pin")) == 0
  expect has_no_way_back(tab)
  run_to(tab, 1176)
  expect shared_cells(tab) == 0 and return_offer(tab) == ["Return to tick 1176"]
  tab.click("Step")
  expect return_offer(tab) == []
}

test "each tick comes back as it was left, and Return gives back the whole page" {
  set_time_limit(300s)
  tab = open_paused()
  mahim_run(tab)
  tab.click("Meet the crew at Vashi")
  wait(1s)
  before = tab.screen()
  expect_winding_back_the_mahim_run(tab)
  expect tab.texts(css(".advice")) == ["He’s counting the trains…"]
  wait(1s)
  expect tab.screen() == before
}

test "a followed tin is predicted afresh, and its undone tile is gone" {
  set_time_limit(120s)
  tab = follow_ekta()
  tab.click("Add a tile to the Harbour loop")
  run_to(tab, 490)
  expect tile_at(tab, 40, 0) == "nerul" and tab.count(css(".revised")) > 0
  tab.click("Undo")
  expect promised(tab) == ["Tick 478", "Tick 500"]
  expect tab.count(css(".revised")) == 0
  run_to(tab, 490)
  expect tile_at(tab, 39, 10) == "nerul" and tile_at(tab, 40, 0) is none

  // By then her tin is empty, so a fresh prediction only says when it's home.
  tab.click("Return to tick 490")
  expect promised(tab) == ["Tick 504"]
  expect tab.count(css(".revised")) == 0
}

test "going back or returning pauses the city, and ends a Wind on" {
  set_time_limit(120s)
  tab = open_paused()
  tab.set_frame_rate(4)
  tab.click("One more")
  wait(1s)
  for control in ["Undo", "Wind on"] { tab.click(control) }
  control = each("Step back", "Wind back", "Undo", "Return")
  if control == "Undo" { tab.click("Lengthen the Central loop") }
  wait(500ms)
  tab.click(if control == "Return" { css(".return") } else { control })
  landed = tick_of(tab)
  wait(1s)
  expect tick_of(tab) == landed
  tab.click("Play")
  wait(1300ms)
  expect tick_of(tab) == landed + 1
}

// Starting again

test "starting again, even in the middle of winding on, puts everything back" {
  tab = open_tab("/")
  tab.click("Lattice")
  tab.click("Tins")
  tab.click("Follow Asha’s tin, NP 1")
  wait(200ms)
  press_start_again(tab)
  wait(600ms)
  expect tab.is_visible("Tick 456") and tab.is_visible("281 delivered")
  expect tab.count(css(".tile")) == 40 and tab.count(css(".pin, .trail")) == 0
}
