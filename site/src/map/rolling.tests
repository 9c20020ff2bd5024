import test_tabs { wait }
import ../helpers { open_paused, rotations, step_by, traffic, turned }
import ../rules/snapshot { Snapshot }

with test_tabs

test "a nudged train rolls on a tile with its gear, even at the end of its lap, and no other moves" {
  tab = open_paused()
  step_by(tab, each(0, 6))
  before = rotations(tab)
  tab.click("Nudge the Island train")
  wait(150ms)
  expect turned(tab, before) is [0, 5..=25, 0, 0]
  wait(1s)
  expect turned(tab, before) == [0, 30, 0, 0]
}

test "nudges in quick succession all arrive, each the way that its train runs" {
  tab = open_paused()
  step_by(tab, 2)
  before = rotations(tab)
  for line in ["Central", "Harbour", "Central"] {
    tab.click("Nudge the {line} train")
    wait(100ms)
  }

  wait(1s)
  expect turned(tab, before) == [0, 0, -90, 30]
}

test "a nudged train takes along just the tins that are aboard" {
  tab = open_paused()
  before = traffic(tab).tins
  tab.click("Nudge the Island train")
  wait(1s)
  tins = Snapshot.opening().works.city.tins
  expect tins.any(tin => tin.place == :riding(:island))
  for id, place in traffic(tab).tins {
    expect (place != before[id]) == (tins[id].place == :riding(:island))
  }
}

test "going back or starting again while a nudged train rolls on puts it straight back" {
  tab = open_paused()
  before = rotations(tab)
  tab.click("Nudge the Island train")
  wait(100ms)
  for control in each(List.filled(1, "Undo"), ["Start again", "Clear my wall"]) {
    tab.click(control)
  }

  always(() => rotations(tab) == before, () => wait(500ms))
}
