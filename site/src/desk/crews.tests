import test_tabs { css, open_tab, wait }

with test_tabs

test "a lent carrier comes from the spares, and appears at his station" {
  tab = open_tab("/")
  tab.click("Meet the crew at Belapur")

  // It has carried a lunch every 12 ticks since tick 20, and an empty since tick 26.
  expect tab.is_visible("Ankush’s crew at Belapur")
    and tab.texts(css(".tally dd")) == ["1", "0", "73"]
  expect tab.is_visible("6 spare") and tab.is_disabled("Call one back")
  for _ in 0..3 { tab.click("Lend a carrier") }
  expect tab.is_visible("3 spare") and tab.is_disabled("Lend a carrier")
  expect tab.count(css("[data-crew='12'] .carrier")) == 4
  expect tab.texts(css(".note text")) == ["4 carriers at Belapur"]
  tab.click("Step")
  expect tab.texts(css(".tally dd")) == ["4", "1", "73"]
}

test "when the spares run out, a carrier has to be called back first" {
  tab = open_tab("/")
  tab.click("Crews")
  for station in ["Juhu 1", "Thane 1"] {
    tab.click(station)
    for _ in 0..3 { tab.click("Lend a carrier") }
  }

  tab.click("Worli 2")
  expect tab.is_visible("0 spare") and tab.is_disabled("Lend a carrier")
  tab.click("Call one back")
  expect tab.is_visible("1 spare") and not tab.is_disabled("Lend a carrier")
}

test "a carrier who's called back finishes his walk first" {
  tab = open_tab("/")
  tab.click("Meet the crew at Worli")
  tab.click("Call one back")
  expect tab.count(css("[data-crew='7'] .carrier")) == 2
  wait(1700ms)
  expect tab.count(css("[data-crew='7'] .carrier")) == 1
}

test "the head carrier notices a bad move, and says how to mend it" {
  tab = open_tab("/")
  tab.click("Pause")
  tab.click("Meet the crew at Bandra")
  wait(1s)
  expect tab.is_visible("“We have it in hand. Leave us as we are.”")
  tab.click("Mahim 4-tick walk")
  wait(1s)
  expect tab.is_visible("Tukaram’s crew at Mahim")
    and tab.has_text(css(".advice"), "Move us to Bandra")
}
