// One run of the clockwork: where it is, how far back it can go, and where Return leads.
import ./snapshot { Press, Snapshot, Step, opening_tick }
import ./timeline { Entry, PressId, Timeline, stepped, stride }
import ./wall { Delivery }

// How far behind its furthest tick a run can go.
pub const reach = 6000

// Wind on and Wind back each cover sixteen columns of the wall.
pub const ticks_to_wind = 16 * wall.rows

pub fn earliest_tick(furthest: Int) -> Int {
  if furthest > opening_tick + reach { furthest - reach } else { opening_tick }
}

pub type Jump = step_back | wind_back | undo | before(PressId) | return_trip

// `left` is the timeline that was left by going back, for as long as Return is offered.
pub type Run {
  pub readonly present: Timeline,
  pub readonly left: Timeline?,
  pub readonly furthest: Int,
}
  claim is_in_reach(@present, @furthest)
  claim if @left is some(left) { is_in_reach(left, @furthest) }
  claim if @left is some(left) { @present.now.tick() <= left.now.tick() }
  claim if @left is some(left) { identical(left.seen[0], @present.seen[0]) }

// This file's claims spell out 456, 6000 and 192 on purpose, so that they judge `opening_tick`,
// `reach` and `ticks_to_wind`. If they used those, a slip in one would change both sides.
spec fn is_in_reach(timeline: Timeline, furthest: Int) -> Bool {
  timeline.seen[0].tick() <= max(456, furthest - 6000) <= timeline.now.tick() <= furthest
}

pub fn Run.new() -> Run {
  Run { present: Timeline(Snapshot.opening()), left: none, furthest: opening_tick }
}

// A claim about the page's var needs to know that there is such a thing as a run.
pub spec fn any_run() -> Run { Run() }

pub fn Run.tick(self) -> Int { @present.now.tick() }

pub fn Run.return_tick(self) -> Int? { @left?.now.tick() }

// The changes that can still be undone, oldest first.
pub fn Run.entries(self) -> List<Entry> { @present.entries_from(earliest_tick(@furthest)) }

// Runs one tick, and returns the lunches that arrived in it.
pub fn Run.advance(edit self) -> List<Delivery> {
  // It's a tick and nothing else, so playing on never repeats an undone change.
  claim identical(@present.now, stepped(old @present.now, :tick))
  claim @furthest == max(old @furthest, @tick())
  claim identical(
    @present.seen,
    (old @present.seen + [@present.now])[old @present.seen.size + 1 - @present.seen.size..],
  )
  claim if old @return_tick() is some(tick) and @tick() <= tick {
    identical(@left, old @left)
  } else {
    @left is none
  }

  if @return_tick() == @tick() { @left = none }
  deliveries = @present.take_step(:tick)
  if @present.now.tick() > @furthest {
    @furthest = @present.now.tick()
    @present.forget_before(earliest_tick(@furthest))
  }

  deliveries
}

// Returns false if the press changed nothing.
pub fn Run.press(edit self, press: Press) -> Bool {
  claim result == press.would_change(old @present.now.works.city)
  claim result or identical(self, old self)
  claim if result {
    identical(@present.now, stepped(old @present.now, :press(press)))
  }

  claim if result { identical(@present.seen, old @present.seen + [@present.now]) }
  claim if result { @left is none and @furthest == old @furthest }
  claim if result and press is :change(wanted) {
    wanted.is_made(old @present.now.works.city, @present.now.works.city)
  }

  if not press.would_change(@present.now.works.city) { return false }
  @left = none
  _ = @present.take_step(:press(press))
  true
}

// The position that a jump goes back to, if there is one.
fn Run.position_of(self, jump: Jump) -> Int? {
  // The numbers are spelt out so that they judge the constants.
  spec earliest = max(456, @furthest - 6000)
  spec seen = @present.seen
  spec steps = @present.steps
  claim if result is some(at) { 0 <= at < steps.size and seen[at].tick() >= earliest }

  // It lands on the last state of the right tick, so after all the changes that were made on it.
  claim if jump is :step_back | :wind_back {
    tick = max(@tick() - if jump == :step_back { 1 } else { 192 }, earliest)
    match result {
      some(at) => seen[at].tick() == tick and steps[at] == :tick
      none => @tick() == earliest
    }
  }

  // Undo lands just before the last press, unless there's none in reach.
  claim if jump == :undo {
    every at, step in steps {
      step == :tick or seen[at].tick() < earliest or (result is some(last) and at <= last)
    }
  }

  claim if jump is :undo | :before(_) and result is some(at) { steps[at] is :press(_) }

  match jump {
    :step_back => @ticks_ago(1)
    :wind_back => @ticks_ago(ticks_to_wind)
    :undo => @entries().last()?.position
    :before(id) => @entries().first_where(entry => entry.id == id)?.position
    :return_trip => none
  }
}

fn Run.ticks_ago(self, ticks: Int) -> Int? {
  tick = max(@tick() - ticks, earliest_tick(@furthest))
  if tick < @tick() { @present.end_of(tick) } else { none }
}

pub fn Run.can_jump(self, jump: Jump) -> Bool {
  if jump == :return_trip { @left is not none } else { @position_of(jump) is not none }
}

// A jump that has nowhere to go does nothing, and returns false.
pub fn Run.jump(edit self, jump: Jump) -> Bool {
  claim result == old @can_jump(jump) and @furthest == old @furthest
  claim result or identical(self, old self)

  // Going back gives a state that really was the present, and keeps the way to where it first left.
  claim if old @position_of(jump) is some(position) {
    identical(@present.now, (old @present.seen)[position])
      and identical(@present.seen, (old @present.seen)[..position + 1])
      and identical(@left, some(old @left else old @present))
  }

  // Return gives back all that was left, including its past.
  claim if jump == :return_trip and old @left is some(left) {
    identical(@present, left) and @left is none
  }

  if jump == :return_trip {
    @present = @left.take() else return false
    return true
  }

  position = @position_of(jump) else return false
  if @left is none { @left = @present }
  @present.rewind(position)
  true
}

// All that's needed to make a run again: its oldest snapshot, and the steps from there to the
// present and to where Return leads.
pub data Record { first: Snapshot, steps: List<Step>, left: List<Step>?, furthest: Int }

pub fn Run.record(self) -> Record {
  Record { first: @present.first(), steps: @present.steps, left: @left?.steps, furthest: @furthest }
}

// Returns none if the record's ticks don't fit together.
pub fn Run.reopen(record: Record) -> Run? {
  claim if result is some(run) { identical(run.record(), record) }

  present = try retake(Timeline(record.first), record.steps, record.furthest)
  steps = record.left else return Run { present, left: none, furthest: record.furthest }
  left = try retake(present, steps, record.furthest)
  if left.now.tick() < present.now.tick() { return none }
  Run { present, left, furthest: record.furthest }
}

fn retake(take timeline: Timeline, steps: [Step], furthest: Int) -> Timeline? {
  // No run keeps more ticks than this, and taking them could hold the page up for minutes.
  if steps.count(step => step == :tick) > reach + stride { return none }
  timeline.branch(steps)
  if timeline.first().tick() <= earliest_tick(furthest) <= timeline.now.tick() <= furthest {
    timeline
  } else {
    none
  }
}
