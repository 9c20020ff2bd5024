import test_tabs { BrowserTab, becomes_true, css, open_tab }

with test_tabs

// The class of the tile in a cell of the wall.
pub fn tile_at(tab: BrowserTab, x: Int, y: Int) -> Text? {
  tile = css(".cell[transform='translate({x} {y})'] .tessera")
  if tab.count(tile) == 0 { return none }
  classes = try tab.attribute(tile, "class")
  classes.split(' ')
    .list()
    .filter_map(name => name.strip_prefix("kitchen-").map(it => Text(it)))
    .first()
}

test "the wall opens on stripes, with nothing set ahead of time" {
  tab = open_tab("/")
  expect tab.count(css(".tessera")) == 22 * 8
  for x in [16, 27, 37] {
    expect [1, 3, 5, 7, 9, 10].map(y => tile_at(tab, x, y) else "bare")
      == ["juhu", "thane", "borivali", "mulund", "bare", "nerul"]
  }
}

test "a tile is set, and counted, on the tick that its lunch arrives" {
  tab = open_tab("/")
  expect tile_at(tab, 38, 1) is none
  expect tab.texts(css(".figure")) == ["281 delivered", "31.1 ticks to a desk, lately"]
  tab.click("Step")
  expect tile_at(tab, 38, 1) == "juhu" and tab.is_visible("282 delivered")
  expect tab.count(css(".now[x='38'][y='1']")) == 1
}

test "two lunches that arrive together share a cell, and neither hides the other" {
  tab = open_tab("/")
  tab.set_frame_rate(4)
  tab.click("One more")
  second = css(".tessera + .tessera[y='0.5'][height='0.45']")
  expect tab.count(second) == 0
  expect becomes_true(2s, () => tab.count(second) > 0)
}

test "a narrow wall slides along as it fills" {
  set_time_limit(120s)
  tab = open_tab("/")
  tab.resize(324, 700)
  for _ in 0..5 * 12 { tab.click("Step") }
  expect tile_at(tab, 17, 1) is none and tile_at(tab, 18, 1) == "juhu"
  expect tab.attribute(css("#mosaic > g"), "transform") == "translate(-18 0)"
}

test "the wall makes room for a promise that's far ahead" {
  set_time_limit(120s)
  tab = open_tab("/")
  tab.resize(324, 700)
  for (line, tiles) in [("Western", 10), ("Island", 6), ("Central", 10), ("Harbour", 6)] {
    for _ in 0..tiles { tab.click("Lengthen the {line} loop") }
  }

  tab.click("Tins")
  tab.click("Follow Rehana’s tin, PO 2")

  // Within a round or two, it comes home to a long wait for its turn.
  tab.set_frame_rate(4)
  tab.click("Express")
  expect becomes_true(20s, () => column_of(tab, ".reserved") > column_of(tab, ".now") + 10)
  first_shown = column_of(tab, ".reserved") - 35
  expect tab.attribute(css("#mosaic > g"), "transform") == "translate({-first_shown} 0)"
}

// The column that a marker is in, or 0 if it isn't drawn.
fn column_of(tab: BrowserTab, marker: Str) -> Int {
  if tab.count(css(marker)) == 0 { return 0 }
  tab.attribute(css(marker), "x")?.to_int() else panic("the marker has no column")
}
