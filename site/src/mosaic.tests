import test_tabs { BrowserTab, becomes_true, css, open_tab, role, wait }
import ./helpers { open_paused, pin_labels, step_by, tile_at }
import ./rules/atlas { Kitchen }
import ./rules/city { City }
import ./rules/samples { run_on }

with test_tabs

test "the wall opens on stripes, with nothing set ahead of time" {
  tab = open_tab("/")
  expect tab.count(css(".tessera")) == 22 * 8
  for x in [16, 27, 37] {
    expect [1, 3, 5, 7, 9, 10].map(y => tile_at(tab, x, y) else "bare")
      == ["juhu", "thane", "borivali", "mulund", "bare", "nerul"]
  }
}

test "a tile is set, and counted, on the tick that its lunch arrives" {
  tab = open_tab("/")
  expect tile_at(tab, 38, 1) is none
  expect tab.texts(css(".figure")) == ["281 delivered", "31.1 ticks to a desk, lately"]
  tab.click("Step")
  expect tile_at(tab, 38, 1) == "juhu" and tab.is_visible("282 delivered")
  expect tab.count(css(".now[x='38'][y='1']")) == 1
}

test "two lunches that arrive together share a cell, and neither hides the other" {
  tab = open_tab("/")
  tab.set_frame_rate(4)
  tab.click("One more")
  second = css(".tessera + .tessera[y='0.5'][height='0.45']")
  expect tab.count(second) == 0
  expect becomes_true(2s, () => tab.count(second) > 0)
}

test "each lunch in a shared cell has its own colour, and leads to its own tin" {
  tab = open_tab("/")
  tab.click("Add a tile to the Island loop")
  step_by(tab, 7)
  cell = ".cell[transform='translate(38 7)']"
  expect tab.count(css("{cell} .tessera")) == 2
  for (kitchen, name) in [("borivali", "Jyoti"), ("mulund", "Divya")] {
    tab.click(css("{cell} .tessera.kitchen-{kitchen}"))
    expect tab.texts(css(".portrait h2")) == ["{name}’s tin"]
  }
}

test "the wall draws just the lunches that reach their desks, each in its kitchen's colour" {
  set_time_limit(120s)
  tab = open_tab("/")
  tab.click("Add a tile to the Island loop")
  step_by(tab, 100)

  // This city has no wall. Its arrivals are read from the desks.
  var twin = run_on(City(), 456), most_shared = 0
  twin.apply(:add_tile(:island))
  for tick in 457..=556 {
    twin = twin.next()
    cell = ".cell[transform='translate({tick / 12} {tick % 12})']"
    var arrived = 0
    for id, tin in twin.tins {
      if tin.place is not :desk(_) or tin.since != tick { continue }
      kitchen = tin.trip.mark.kitchen
      tip =
        "Tick {tick}: {customers[id].name}’s lunch, {tick - tin.packed} ticks from {kitchen.title}"
      expect tab.count(css("{cell} [class='tessera kitchen-{kitchen.name}'][data-tip='{tip}']"))
        == 1
      arrived += 1
    }

    expect tab.count(css("{cell} .tessera")) == arrived
    most_shared = max(most_shared, arrived)
  }

  expect most_shared == 3
}

test "touching a tile of the wall follows the tin that set it" {
  tab = open_tab("/")
  step_by(tab, 22)
  tab.click(css(".tessera[data-tip='Tick 478: Ekta’s lunch, 17 ticks from Nerul']"))
  expect tab.is_visible("Nerul to Belapur, desk 3")
}

test "the keyboard can read the newest tile, and follow its tin" {
  tab = open_paused()
  tab.press_in("Wind on", "tab")
  tab.press("up")
  wait(500ms)
  expect tab.texts(role(:tooltip)) == ["Tick 454: Charu’s lunch, 17 ticks from Nerul"]
  tab.press(each("enter", "space"))
  expect tab.texts(css(".portrait h2")) == ["Charu’s tin"]
}

test "the arrow keys reach every tile that's drawn, in shared cells too" {
  set_time_limit(120s)
  tab = open_tab("/")
  tab.click("Add a tile to the Island loop")
  step_by(tab, 12)
  tiles = tab.count(css(".tessera"))
  expect tiles > tab.count(css(".cell"))
  tab.press_in("Undo", "tab")
  var tips = Set<Text?>()
  for _ in 0..tiles {
    tab.press("up")
    tips.add(tab.attribute(css(".tessera:focus"), "data-tip"))
  }

  expect tips.size == tiles
}

test "the arrow keys go a tile up or down, or a column across, and stop at the newest" {
  tab = open_tab("/")
  tab.press_in("Wind on", "tab")
  for (key, tick) in [
    ("down", 454), ("left", 442), ("down", 445), ("up", 442), ("right", 454), ("right", 454),
  ] {
    tab.press(key)
    expect tab.is_focused(css(".tessera[data-tip^='Tick {tick}:']"))
  }
}

const style_sheet: [u8] = embed "../style.css"

test "no two kitchens have the same paint" {
  paints = Kitchen.all.filter_map(kitchen => {
    (_, rest) = style_sheet.cut_bytes(".kitchen-{kitchen.name} \{ --paint: ")
    (try rest).cut(';').0.utf8_lossy()
  })

  expect Set.of(paints).size == Kitchen.all.size
}

test "a column's pin is labelled with the last change that was made in it" {
  tab = open_tab("/")
  tab.click("Add a tile to the Island loop")
  expect pin_labels(tab) == ["8 · 13 · 8 · 12 tiles"]
  step_by(tab, 11)
  tab.click("Meet the crew at Belapur")
  tab.click("Lend a carrier")
  expect pin_labels(tab) == ["2 carriers at Belapur"]
  expect tab.attribute(css(".pin"), "transform") == "translate(38 0)"
}

test "a pin stays, but loses its label if that would run into the next pin" {
  set_time_limit(120s)
  tab = open_tab("/")
  tab.click("Move the handover to Kurla")
  step_by(tab, 12)
  tab.click("Move the handover to Sion")
  expect tab.count(css(".pin path")) == 2 and pin_labels(tab) == ["Handover at Sion"]
  step_by(tab, 9 * 12)
  tab.click("Move the handover to Wadala")
  expect tab.count(css(".pin path")) == 3
  expect pin_labels(tab) == ["Handover at Sion", "Handover at Wadala"]
}

test "a narrow wall slides along as it fills" {
  set_time_limit(120s)
  tab = open_tab("/")
  tab.resize(324, 700)
  step_by(tab, 5 * 12)
  expect tile_at(tab, 17, 1) is none and tile_at(tab, 18, 1) == "juhu"
  expect tab.attribute(css("#mosaic > g"), "transform") == "translate(-18 0)"
}

test "the wall takes the focus from a tile that slides out of sight" {
  set_time_limit(120s)
  tab = open_tab("/")
  tab.resize(324, 700)
  tab.focus(css(".cell[transform='translate(16 1)'] .tessera"))
  step_by(tab, 4 * 12)
  expect tab.is_focused(css("#mosaic"))
}

test "the wall makes room for a promise that's far ahead" {
  set_time_limit(120s)
  tab = open_tab("/")
  tab.resize(324, 700)
  for (line, tiles) in [("Western", 10), ("Island", 6), ("Central", 10), ("Harbour", 6)] {
    for _ in 0..tiles { tab.click("Lengthen the {line} loop") }
  }

  tab.click("Tins")
  tab.click("Follow Rehana’s tin, PO 2")

  // Within a round or two, it comes home to a long wait for its turn.
  tab.set_frame_rate(4)
  tab.click("Express")
  expect becomes_true(20s, () => column_of(tab, ".reserved") > column_of(tab, ".now") + 10)
  first_shown = column_of(tab, ".reserved") - 35
  expect tab.attribute(css("#mosaic > g"), "transform") == "translate({-first_shown} 0)"
}

// The column that a marker is in, or 0 if it isn't drawn.
fn column_of(tab: BrowserTab, marker: Str) -> Int {
  if tab.count(css(marker)) == 0 { return 0 }
  tab.attribute(css(marker), "x")?.to_int() else panic("the marker has no column")
}
