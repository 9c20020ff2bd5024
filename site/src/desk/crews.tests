import test_tabs { BrowserTab, css, open_tab, wait }
import ../helpers { open_paused, pin_labels, press_start_again, step_by }

with test_tabs

test "a lent carrier comes from the spares, and appears at his station" {
  tab = open_tab("/")
  tab.click("Meet the crew at Belapur")

  // It has carried a lunch every 12 ticks since tick 20, and an empty since tick 26.
  expect tab.is_visible("Ankush’s crew at Belapur")
    and tab.texts(css(".tally dd")) == ["1", "0", "73"]
  expect tab.is_visible("6 spare") and tab.is_disabled("Call one back")
  for _ in 0..3 { tab.click("Lend a carrier") }
  expect tab.is_visible("3 spare") and tab.is_disabled("Lend a carrier")
  expect tab.count(css("[data-crew='12'] .carrier")) == 4
  expect pin_labels(tab) == ["4 carriers at Belapur"]
  tab.click("Step")
  expect tab.texts(css(".tally dd")) == ["4", "1", "73"]
}

test "when the spares run out, a carrier has to be called back first" {
  tab = open_tab("/")
  tab.click("Crews")
  for station in ["Juhu 1", "Thane 1"] {
    tab.click(station)
    for _ in 0..3 { tab.click("Lend a carrier") }
  }

  tab.click("Worli 2")
  expect tab.is_visible("0 spare") and tab.is_disabled("Lend a carrier")
  tab.click("Call one back")
  expect tab.is_visible("1 spare") and not tab.is_disabled("Lend a carrier")
}

test "a carrier who's called back finishes his walk first" {
  tab = open_tab("/")
  tab.click("Meet the crew at Worli")
  tab.click("Call one back")
  expect tab.count(css("[data-crew='7'] .carrier")) == 2
  wait(1700ms)
  expect tab.count(css("[data-crew='7'] .carrier")) == 1
}

test "the head carrier notices a bad move, and says how to mend it" {
  tab = open_paused()
  tab.click("Meet the crew at Bandra")
  wait(1s)
  expect tab.is_visible("“We have it in hand. Leave us as we are.”")
  tab.click("Mahim 4-tick walk")
  wait(1s)
  expect tab.is_visible("Tukaram’s crew at Mahim")
    and tab.has_text(css(".advice"), "Move us to Bandra")
}

test "a head carrier says how much quicker a move would make the lunches" {
  tab = open_paused()
  for _ in 0..4 { tab.click("Shorten the Harbour loop") }
  tab.click("Meet the crew at Airoli")
  wait(1s)
  expect tab.texts(css(".advice"))
    == ["“Move us to Mankhurd, and the average lunch is about 1.0 ticks quicker.”"]
}

test "a head carrier says when there's nobody left to lend, and one who's called back is spare" {
  tab = open_paused()
  for station in ["Juhu", "Thane"] {
    tab.click("Meet the crew at {station}")
    for _ in 0..3 { tab.click("Lend a carrier") }
  }

  tab.click("Meet the crew at Vashi")
  wait(1s)
  expect tab.texts(css(".advice")) == ["“There’s nobody left to lend, so leave us as we are.”"]
  for control in ["Meet the crew at Worli", "Call one back"] { tab.click(control) }
  expect tab.is_visible("1 spare") and pin_labels(tab) == ["1 carrier at Worli"]
}

const still_counting = "He’s counting the trains…"
const content = "“We have it in hand. Leave us as we are.”"
const vashi_request = "“Lend us one more carrier, and the city gets about 2% more lunches.”"

// A count begins after 450 ms, and each of its rests takes a millisecond.
fn halfway_through_vashis_count() -> BrowserTab {
  tab = open_paused()
  tab.click("Meet the crew at Vashi")
  wait(475ms)
  expect tab.texts(css(".advice")) == [still_counting]
  tab
}

test "advice says how long its trial was, and working it out changes nothing" {
  tab = halfway_through_vashis_count()
  before = tab.screen()
  wait(1s)
  expect tab.is_visible(vashi_request) and tab.is_visible("His advice rests on a 1,440-tick trial.")
  expect tab.screen() == before.replace(still_counting, vashi_request)
    and tab.is_visible("Tick 456")
}

test "while a head carrier counts, the buttons work and the trains move, without upsetting him" {
  tab = halfway_through_vashis_count()
  tab.click("Step")
  step_by(tab, 2)
  expect tab.is_visible("Tick 459") and tab.texts(css(".advice")) == [still_counting]
  wait(100ms)
  expect tab.texts(css(".advice")) == [vashi_request]
}

test "a change or another station drops a head carrier's count, and any advice that he had given" {
  tab = halfway_through_vashis_count()
  wait(each(0ms, 1s))
  control = each("Lend a carrier", "Meet the crew at Nerul")
  chosen = css(".roster [aria-pressed='true']")
  always(
    () => tab.texts(chosen) == ["Vashi 1"] or not tab.is_visible(vashi_request),
    () => tab.click(control),
  )
  expect tab.texts(css(".advice")) == [still_counting]
  always(() => not tab.is_visible(vashi_request), () => wait(1s))
  expect tab.texts(css(".advice")) == [content]
}

test "advice is worked out again after a nudge" {
  tab = halfway_through_vashis_count()
  wait(1s)
  for control in ["Timetable", "Nudge the Island train", "Crews"] { tab.click(control) }
  expect tab.texts(css(".advice")) == [still_counting]
  wait(1s)
  expect tab.texts(css(".advice")) == [content]
}

test "starting again drops a head carrier's advice, and he works it out afresh" {
  tab = halfway_through_vashis_count()
  tab.click("Lend a carrier")
  wait(1s)
  press_start_again(tab)
  expect tab.texts(css(".advice")) == [still_counting]
  wait(1s)
  expect tab.texts(css(".advice")) == [vashi_request]
}
