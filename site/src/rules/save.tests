import ./forecast
import ./samples {
  Action, Setup, act, forged, long_session, missing_tin, play_to, sample_save, wrong_desk,
}

fn expect_same(one: Run, other: Run) {
  expect one.present.now == other.present.now and one.record() == other.record()
  expect one.left?.now == other.left?.now
}

fn reopened(run: Run) -> Run {
  visit = read(write(run, :fast, true)) else panic("the page's own save was refused")
  expect (visit.speed, visit.is_playing) == (:fast, true)
  visit.run
}

test "a run that's reopened goes on just as one that isn't" (
  before: [Action; 8],
  after: [Action; 4],
) {
  set_time_limit(120s)
  var run = Run()
  for action in before { act(edit run, action) }
  var twin = reopened(run)
  expect_same(run, twin)
  for action in after {
    act(edit run, action)
    act(edit twin, action)
    expect_same(run, twin)
  }
}

test "a long run that's reopened again and again goes on just as one that isn't" {
  set_time_limit(120s)
  var run = Run(), twin = Run()
  for turn, action in long_session(each(0..4)) {
    act(edit run, action)
    act(edit twin, action)
    if turn > 100 and turn % 10 == 0 { twin = reopened(twin) }
    expect_same(run, twin)
  }

  expect run.present.first().tick() > 456
}

test "a save's checks accept any state that the city can reach" (setup: Setup, ticks: u8) {
  set_time_limit(120s)
  var run = Run()
  for change in setup.changes(run.present.now.works.city) { _ = run.press(:change(change)) }
  for _ in 0..ticks {
    _ = run.advance()
    expect is_sound(run.present.now)
  }
}

test "a save is read when it holds the most ticks that it can, and stops growing" {
  set_time_limit(120s)
  var run = Run()
  play_to(edit run, 8656)
  expect run.present.steps.size == 6200
  expect_same(run, reopened(run))
  size = write(run, :slow, true).size
  play_to(edit run, 30_656)
  expect write(run, :slow, true).size < size + size / 50
}

test "a save that's cut short anywhere isn't used" {
  text = sample_save()
  expect read(text) is not none
  for size in 0..text.size by 97 { expect read(text.first_bytes(size)) is none }
}

test "a save that breaks a rule isn't used" {
  (from, to) = each(
    wrong_desk,
    missing_tin,
    (`"desk":2}`, `"desk":1}`),  // Two tins have one mark.
    (`{"home":"nerul"}`, `{"home":"juhu"}`),
    (`{"riding":"western"}`, `{"riding":"harbour"}`),  // It's off its route.
    (`{"riding":"western"}`, `{"carried":[{"station":{"kitchen":"borivali"},"end":"near"},3]}`),
    (`"ballard_estate"},"end":"far"},1]`, `"ballard_estate"},"end":"far"},0]`),  // He's overloaded.
    (`"since":455`, `"since":457`),
    (`"spare_carriers":6`, `"spare_carriers":7`),
    (`"length":8`, `"length":5`),
    (`"train":5`, `"train":12`),
    (`"set_off":451`, `"set_off":-1`),
    (`"tins_carried":105`, `"tins_carried":9007199254740990`),
    (`{"tick":454,`, `{"tick":457,`),  // A tile is set ahead of time.
    (`{"tick":454,`, `{"tick":452,`),
    (`"tin":46,"kitchen":"nerul"`, `"tin":46,"kitchen":"juhu"`),
    (`[{"tin":46,"kitchen":"nerul","took":17}]`, "[]"),
    (`"took":17`, `"took":9007199254740990`),
    (`"total":281`, `"total":280`),
    (`"notes":[]`, `"notes":[{"column":3,"text":""},{"column":3,"text":""}]`),
    (`"furthest":460`, `"furthest":459`),         // Return leads beyond it.
    (`"furthest":460`, `"furthest":6460`),        // The present is out of reach.
    (`"tick","tick","tick","tick"]`, `"tick"]`),  // Return's tick has been passed.
    (`"speed":"slow"`, `"speed":"warp"`),
  )
  expect read(forged(from, from)) is not none and read(forged(from, to)) is none
}

test "a save with a day's worth of steps is refused without taking them" {
  expect read(forged(`"steps":[`, `"steps":[` + `"tick",`.repeat(700_000))) is none
}

test "whatever number is put wherever, a save is refused or else it can be run" (
  place: u16,
  number: Int,
) {
  set_time_limit(120s)
  text = sample_save()
  starts = List
    .filled_by(text.size, at => Int(at))
    .filter(at => text[at].is_digit() and not text[at - 1].is_digit())
  start = starts[Int(place) % starts.size]
  end = text.bytes.skip(start, ascii_set("0123456789"))
  var visit = read("{text[..start]}{number}{text[end..]}") else return
  play_to(edit visit.run, visit.run.tick() + 30)
  _ = forecast.predict(visit.run.present.now.works.city, 0)
  expect visit.run.jump(:wind_back)
}
