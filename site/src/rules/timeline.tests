const loan = Step.press(:change(:lend(:kitchen(:vashi))))

fn Timeline.wait(edit self, ticks: Int) {
  for _ in 0..ticks { _ = @take_step(:tick) }
}

test "rewinding gives the very state that was there, on either side of a kept snapshot" (
  presses: [Press; 8],
) {
  set_time_limit(120s)
  var timeline = Timeline(Snapshot.opening()), states = Map<Int, Snapshot>()
  for position in 0..=2 * stride + 1 {
    if position % stride is 0 | 1 | 199 { states[position] = timeline.now }
    _ = timeline.take_step(if position % 57 == 0 { :press(presses[position / 57]) } else { :tick })
  }

  for position in states.keys().reversed() {
    timeline.rewind(position)
    expect timeline.now == states[position] and timeline.steps.size == position
  }
}

test "a tick ends after the changes that were made on it" {
  var timeline = Timeline(Snapshot.opening())
  for step in [Step.tick, loan, loan, :tick, :tick, loan] { _ = timeline.take_step(step) }
  expect [456, 457, 458].map(tick => timeline.end_of(tick)) == [0, 3, 4]
  expect timeline.entries_from(457).map(it => (it.id.tick, it.id.earlier, it.position))
    == [(457, 0, 1), (457, 1, 2), (459, 0, 5)]
  expect timeline.entries_from(458).map(it => it.position) == [5]
}

test "forgetting spares a press on the earliest tick, even one that's before a kept snapshot" {
  var timeline = Timeline(Snapshot.opening())
  timeline.wait(stride - 1)
  _ = timeline.take_step(loan)
  timeline.wait(5)
  timeline.forget_before(655)
  expect timeline.first().tick() == 456 and timeline.entries_from(655).size == 1
  timeline.forget_before(656)
  expect timeline.first().tick() == 655 and timeline.steps.size == 5
}
