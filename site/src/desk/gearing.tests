import test_tabs { BrowserTab, css, open_tab, wait }
import ../helpers {
  click_at, follow_ekta, lengths, listed, notices, open_paused, pin_labels, press_nudge, promised,
  reading, return_offer, run_to, shared_cells, step_by, tick_of, tile_labels, would_miss,
}

with test_tabs

test "loops of eight and twelve tiles meet regularly, while eight and thirteen drift" {
  tab = open_tab("/")

  // The Western train calls in 4, 12, 20 and 28 ticks, and the Island train in 5, 17, 29 and 41.
  expect tab.texts(css(".mesh-west li"))[..4] == ["13", "5", "9", "13"]
  expect tab.texts(css(".mesh p")).all(text => text == "repeats in 24 ticks")

  // Now the Island train calls in 6, 19, 32 and 45 ticks.
  tab.click("Add a tile to the Island loop")
  expect tab.texts(css(".mesh-west li"))[..5] == ["15", "7", "12", "4", "9"]
  expect tab.texts(css(".mesh-west p")) == ["repeats in 104 ticks"]
  expect tab.texts(css(".mesh h3"))
    == ["Western 8 → Island 13", "Central 8 → Island 13", "Harbour 12 → Central 8"]
}

test "a loop can be lengthened from the panel, up to eighteen tiles" {
  tab = open_tab("/")
  for _ in 0..6 { tab.click("Lengthen the Harbour loop") }
  tab.click("Shorten the Central loop")
  expect lengths(tab) == "8 · 12 · 7 · 18"
  expect tab.is_disabled("Lengthen the Harbour loop")
}

const nudge_island = "Nudge the Island train"

fn first_connections(tab: BrowserTab, handover: Handover) -> Text {
  tab.texts(css(".mesh-{handover.name} li"))[..3].join(", ")
}

test "a nudge changes the connections of its own loop, and neither the time nor the timetable" {
  tab = open_paused()
  expect first_connections(tab, :west) == "13, 5, 9"
  wall = tile_labels(tab, 400, 460)
  tab.click(nudge_island)
  wait(1s)
  expect reading(tab) == ["Tick 456", "281"] and tile_labels(tab, 400, 460) == wall
  expect lengths(tab) == "8 · 12 · 8 · 12" and tab.attribute("Smooth", "aria-pressed") == "true"
  expect Handover.all.map(handover => first_connections(tab, handover))
    == ["12, 4, 8", "5, 9, 13", "6, 10, 6"]
  expect pin_labels(tab) == ["Island train nudged"]

  // Smooth has nothing to change, so it doesn't put the train back.
  for control in ["Smooth", "Pause"] { tab.click(control) }
  expect first_connections(tab, :west) == "12, 4, 8"
  expect listed(tab) == ["Tick 456 Nudged the Island train"]
}

test "a nudge revises a promise, and moves a stripe up a row" {
  set_time_limit(300s)
  tab = follow_ekta()
  expect promised(tab) == ["Tick 478", "Tick 500"]
  for control in ["Timetable", "Nudge the Harbour train", "Tins"] { tab.click(control) }
  expect promised(tab) == ["Tick 477", "Tick 499"]
  expect tab.is_visible("Your change moved it from 478")
  run_to(tab, 700)
  expect reading(tab) == ["Tick 700", "445"]
  expect tile_labels(tab, 457, 700)
      .filter(tile => tile.contains("Ekta’s"))
      .map(tile => tile.cut(':').0)
    == ["Tick 477", "Tick 525", "Tick 573", "Tick 621", "Tick 669"]
}

test "a nudge makes up the tile that + and − lost" {
  set_time_limit(600s)
  (tab, untouched) = (open_paused(), open_paused(browser: "other"))
  for control in ["Lengthen the Island loop", "Shorten the Island loop", "Step", nudge_island] {
    tab.click(control)
  }

  for each_tab in [tab, untouched] { run_to(each_tab, 1176) }
  expect reading(tab) == ["Tick 1176", "761"] and shared_cells(tab) == 0
  expect tile_labels(tab, 457, 1176) == tile_labels(untouched, 457, 1176)
    and tile_labels(tab, 457, 1176).size == 480
}

test "a reload keeps a nudge, Undo takes it back, and Return brings it again" {
  set_time_limit(300s)
  tab = open_paused()
  tab.click(nudge_island)
  tab.reload()
  expect first_connections(tab, :west) == "12, 4, 8"
  run_to(tab, 700)
  expect reading(tab) == ["Tick 700", "442"] and shared_cells(tab) == 18
  wall = tile_labels(tab, 400, 700)
  tab.reload()
  expect tile_labels(tab, 400, 700) == wall and pin_labels(tab) == ["Island train nudged"]
  expect listed(tab) == ["Tick 456 Nudged the Island train"]
  tab.click("Undo")
  expect tick_of(tab) == 456 and listed(tab) == []
  run_to(tab, 700)
  expect reading(tab) == ["Tick 700", "445"] and shared_cells(tab) == 0
  tab.click("Return to tick 700")
  expect reading(tab) == ["Tick 700", "442"]
}

test "a nudge ends a Return, and two on one tick are two changes" {
  set_time_limit(300s)
  tab = open_paused()
  run_to(tab, 459)
  tab.click("Step back")
  expect return_offer(tab) == ["Return to tick 459"]
    and first_connections(tab, :east) == "10, 6, 10"
  for _ in 0..2 { tab.click("Nudge the Central train") }
  expect return_offer(tab) == [] and first_connections(tab, :east) == "8, 12, 8"
  expect listed(tab) == ["Tick 458 Nudged the Central train", "Tick 458 Nudged the Central train"]
  run_to(tab, 700)
  expect reading(tab) == ["Tick 700", "442"]
  for control in ["Undo", "Undo", "Timetable"] { tab.click(control) }
  expect tick_of(tab) == 458 and first_connections(tab, :east) == "10, 6, 10"
}

test "a train on the last tile of its lap is nudged to the first" {
  set_time_limit(300s)
  tab = open_paused()
  run_to(tab, 462)
  expect tab.count(css(".train.line-island[transform*='rotate(345.00)']")) == 1
  tab.click(nudge_island)
  wait(1s)
  expect tab.count(css(".train.line-island[transform*='rotate(15.00)']")) == 1
  run_to(tab, 700)
  expect reading(tab) == ["Tick 700", "444"]
}

test "a nudge that would miss a stop names it, and is no change" {
  set_time_limit(120s)
  tab = open_paused()
  for control in ["Step", "Step back"] { tab.click(control) }
  expect Line.all.map(line => tab.is_disabled("Nudge the {line.title} train"))
    == [false, false, true, false]
  if each(false, true) {
    press_nudge(tab, :central)
  } else {
    click_at(tab, "Nudge the Central train", 10.0, 10.0)
  }

  expect notices(tab) == [would_miss(:central, "Powai")]
  expect first_connections(tab, :east) == "6, 10, 6" and tab.count(css(".pin")) == 0
  expect return_offer(tab) == ["Return to tick 457"] and listed(tab) == []
}

const no_clear_tile = "The Island loop has a stop on every tile. Lay another tile first."

test "a loop with a stop on every tile says to lay another, until one is clear" {
  set_time_limit(120s)
  tab = open_paused()
  for _ in 0..6 { tab.click("Shorten the Island loop") }
  press_nudge(tab, :island)
  expect notices(tab) == [no_clear_tile]
  tab.click("Move the handover to Mahim")
  press_nudge(tab, :island)
  expect notices(tab) == [would_miss(:island, "Nariman Point")]
}

// Steps through a lap of up to seven tiles, and returns the message of each refusal on the way.
fn refusals_in_a_lap(tab: BrowserTab, line: Line) -> List<Text> {
  var refusals = List<Text>()
  for _ in 0..7 {
    if tab.is_disabled("Nudge the {line.title} train") {
      press_nudge(tab, line)
      expect notices(tab).size == 1
      refusals.append(notices(tab))
    }

    step_by(tab, 1)
  }

  refusals
}

fn expect_useful_advice(tab: BrowserTab, line: Line) {
  refusals = refusals_in_a_lap(tab, line)
  if refusals.size < 7 {
    expect refusals.all(text => text.starts_with("The {line.title} train would miss"))
    return
  }

  expect refusals.all(text => text == no_clear_tile)
  tab.click("Lengthen the {line.title} loop")
  expect refusals_in_a_lap(tab, line).size < 7
  tab.click("Shorten the {line.title} loop")
}

test "on the shortest loops, only the latest refused nudge shows, and following its advice works" {
  set_time_limit(300s)
  tab = open_paused()
  for line in Line.all {
    while not tab.is_disabled("Shorten the {line.title} loop") {
      tab.click("Shorten the {line.title} loop")
    }
  }

  for line in Line.all { expect_useful_advice(tab, line) }

  // Only the Island has stops enough to fill six tiles.
  for site in ["Mahim", "Santacruz", "Kurla", "Bandra", "Wadala"] {
    tab.click("Move the handover to {site}")
    expect_useful_advice(tab, :island)
  }
}

test "a nudge doesn't stop the city, and its button keeps the focus as the stops go by" {
  set_time_limit(120s)
  tab = open_paused(size: (1440, 900))
  tab.click("Play")
  press_nudge(tab, :island)
  expect tab.is_disabled(nudge_island)
  wait(900ms)
  expect tick_of(tab) == 457 and not tab.is_disabled(nudge_island) and tab.is_focused(nudge_island)
  tab.press("space")
  expect tab.is_visible("Pause")
  expect listed(tab) == ["Tick 457 Nudged the Island train", "Tick 456 Nudged the Island train"]
}

test "all four Nudge buttons fit a screen that's 320 px wide, and Tab reaches each" {
  set_time_limit(120s)
  tab = open_paused(size: (320, 568), has_touch: each(false, true))
  for line in Line.all { tab.click("Lengthen the {line.title} loop") }
  for line in Line.all {
    label = "Nudge the {line.title} train"
    tab.press_in("Lengthen the {line.title} loop", "tab")
    box = tab.bounding_box(label)
    expect tab.is_focused(label) and box.x >= 0.0 and box.x + box.width <= 320.0
    expect box.height >= 24.0 and not tab.overflows_horizontally(css(".stepper.line-{line.name}"))
  }

  expect not tab.overflows_horizontally(css("html"))
    and not tab.overflows_horizontally(css("#desk-page"))
}
