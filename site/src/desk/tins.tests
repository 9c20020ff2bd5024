import test_tabs { BrowserTab, css }
import ../helpers { follow_ekta, open_paused, promised, run_to, step_by, tick_of, tile_at }

with test_tabs

test "a tin's journey is listed, with its arrival time" {
  tab = follow_ekta()
  expect tab.is_visible("Nerul to Belapur, desk 3")
  step_by(tab, 1)
  expect tab.texts(css(".promise > *"))
    == ["At the desk", "Tick 478", "in 21 ticks", "Home again", "Tick 500", "in 43 ticks"]
  expect tab.texts(css(".legs b"))
    == ["now", "464", "473", "476", "478", "482", "487", "498", "500"]
  expect tab.texts(css(".legs span")) == [
    "At home in Nerul",
    "Carried to the platform",
    "Harbour train to Belapur",
    "Carried to the door",
    "At desk 3, Belapur",
    "Carried to the platform",
    "Harbour train to Nerul",
    "Carried to the door",
    "At home in Nerul",
  ]
  expect tab.texts(css(".legs small")) == ["after waiting 3", "after waiting 7", "after waiting 3"]
}

test "a followed tin arrives when promised, and once it's home its next round is shown" {
  tab = follow_ekta()
  step_by(tab, 21)
  expect tile_at(tab, 39, 10) is none and tab.is_visible("in 1 tick")
  step_by(tab, 1)
  expect tile_at(tab, 39, 10) == "nerul" and tab.is_visible("arrived")
  expect tab.texts(css(".whereabouts")) == ["At desk 3, Belapur"]
  step_by(tab, 22)
  expect tab.texts(css(".whereabouts")) == ["At home in Nerul"]
  expect promised(tab) == ["Tick 526", "Tick 548"]
}

test "an empty tin's whereabouts and its carriers' calls are given all the way home" {
  tab = open_paused()
  for control in ["Tins", "Follow Kabir’s tin, BE 1"] { tab.click(control) }
  for (tick, whereabouts, call) in [
    (473, "Waiting for a carrier at Bandra", "Kabir’s tin"),
    (474, "Carried across at Bandra", "“Juhu empty, Western train!”"),
    (476, "Waiting for the train at Bandra", "Kabir’s tin"),
    (491, "Carried to the door", "“Home to Juhu!”"),
  ] {
    run_to(tab, tick)
    expect tab.texts(css(".whereabouts")) == [whereabouts] and tab.texts(css(".call")) == [call]
  }
}

test "a change revises a followed tin's promise at once, and the new one is kept" {
  tab = follow_ekta()
  tab.click("Add a tile to the Western loop")
  expect tab.count(css(".revised")) == 0

  // The train's two calls at Nerul are each a tick later, and Belapur is still two tiles on.
  tab.click("Add a tile to the Harbour loop")
  expect promised(tab)[0] == "Tick 480" and tab.is_visible("Your change moved it from 478")
  step_by(tab, 24)
  expect tile_at(tab, 39, 10) is none and tile_at(tab, 40, 0) == "nerul"
}

// Steps until the followed tin is really somewhere, and reads the clock.
fn tick_of_reaching(tab: BrowserTab, place: Str) -> Text {
  for _ in 0..100 {
    step_by(tab, 1)
    if tab.texts(css(".whereabouts")) == [place] { return "Tick {tick_of(tab)}" }
  }

  "never"
}

test "every kind of change revises a followed tin's promise, and the tin keeps the new one" {
  set_time_limit(120s)
  change = each(
    "Add a tile to the Island loop",
    "Remove a tile from the Western loop",
    "Move the handover to Mahim",
    "Lend a carrier",
    "Call one back",
  )

  tab = open_paused()
  tab.click("Meet the crew at Borivali")

  // With two carriers at Borivali, each of the other changes makes a difference to Jyoti.
  if change != "Lend a carrier" { tab.click("Lend a carrier") }
  tab.click("Tins")
  tab.click("Follow Jyoti’s tin, NP 9")
  stale = promised(tab)
  for control in ["Crews", change, "Tins"] { tab.click(control) }
  revised = promised(tab)
  expect revised != stale and tab.count(css(".revised")) > 0
  expect tick_of_reaching(tab, "At desk 9, Nariman Point") == revised[0]
  expect tick_of_reaching(tab, "At home in Borivali") == revised[1]
}

test "trying a timetable revises a followed tin's promise, and the tin keeps the new one" {
  set_time_limit(120s)
  tab = follow_ekta()
  for control in ["Timetable", "Lattice", "Pause", "Tins"] { tab.click(control) }
  revised = promised(tab)
  expect tab.is_visible("Your change moved it from 478")
  expect tick_of_reaching(tab, "At desk 3, Belapur") == revised[0]
  expect tick_of_reaching(tab, "At home in Nerul") == revised[1]
}

test "after one tin, another can be followed" {
  tab = follow_ekta()
  tab.click("Add a tile to the Harbour loop")
  tab.click("Stop following")
  expect tab.count(css(".rack button")) == 50
  tab.click("Follow Asha’s tin, NP 1")
  expect tab.is_visible("Asha’s tin") and tab.count(css(".revised")) == 0
}
