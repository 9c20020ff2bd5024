// The steps that led to the present. Nothing in the city is random, so taking them again from an
// earlier snapshot brings back any state on the way.
import ./railway { Railway }
import ./snapshot { Press, Snapshot, Step }
import ./wall { Delivery }

// A snapshot is kept after every so many steps, so going back never retakes more than that.
pub const stride = 200

pub spec fn stepped(before: Snapshot, step: Step) -> Snapshot {
  var state = before
  _ = state.take_step(step)
  state
}

// A position is a number of steps. `seen` has the state that really was the present at each one.
// Only the claims can read it, so it takes no memory.
pub type Timeline {
  pub readonly now: Snapshot,
  pub readonly steps: List<Step>,
  pub readonly seen: ProofOnly<List<Snapshot>>,
  kept: List<Frozen<Snapshot>>,
}
  claim @seen.size == @steps.size + 1 and identical(@now, @seen[@steps.size])
  claim every at, step in @steps { identical(@seen[at + 1], stepped(@seen[at], step)) }
  claim every at, step in @steps {
    @seen[at + 1].tick() == @seen[at].tick() + Int(step == :tick)
  }
  claim every later, state in @seen {
    every earlier in 0..later { @seen[earlier].tick() <= state.tick() }
  }
  claim @kept.size == @steps.size / stride + 1
  claim every index, state in @kept { identical(state.value, @seen[index * stride]) }

pub fn Timeline.new(first: Snapshot) -> Timeline {
  claim result.steps.is_empty() and identical(result.now, first)

  Timeline { now: first, steps: [], seen: proof_only([first]), kept: [Frozen.of(first)] }
}

pub fn Timeline.first(self) -> read Snapshot { @kept[0].value }

// Returns the lunches that arrived.
pub fn Timeline.take_step(edit self, step: Step) -> List<Delivery> {
  claim identical(@now, stepped(old @now, step))
  claim @steps == old @steps + [step] and identical(@seen, old @seen + [@now])

  deliveries = @now.take_step(step)
  @steps.push(step)
  @seen = proof_only(@seen + [@now])
  if @steps.size % stride == 0 { @kept.push(Frozen.of(@now)) }
  deliveries
}

// Drops every step after a position.
pub fn Timeline.rewind(edit self, position: Int) {
  require 0 <= position <= @steps.size

  // It gives exactly the city, the wall and the pins that were there then.
  claim identical(@now, (old @seen)[position])
  claim @steps == (old @steps)[..position] and identical(@seen, (old @seen)[..position + 1])

  index = position / stride
  var state = copy @kept[index].value
  for at in index * stride..position {
    // Each step that's taken again arrives where it did the first time.
    invariant identical(state, @seen[at])

    _ = state.take_step(@steps[at])
  }

  @now = state
  @steps.truncate(position)
  @seen = proof_only(@seen[..position + 1])
  @kept.truncate(index + 1)
}

// Takes other steps from the same start. Those that the two have in common aren't taken again.
pub fn Timeline.branch(edit self, steps: [Step]) {
  claim @steps == steps and identical(@seen[0], (old @seen)[0])

  var shared = 0
  while shared < min(steps.size, @steps.size) and steps[shared] == @steps[shared] { shared += 1 }
  @rewind(shared)
  for step in steps[shared..] { _ = @take_step(step) }
}

// Where a tick was left, after any changes that were made on it.
pub fn Timeline.end_of(self, tick: Int) -> Int {
  require @first().tick() <= tick < @now.tick()
  claim 0 <= result < @steps.size and @seen[result].tick() == tick and @steps[result] == :tick

  var position = @steps.size, reached = @now.tick()
  while reached > tick {
    position -= 1
    if @steps[position] == :tick { reached -= 1 }
  }

  position
}

// Lets go of the oldest snapshot and its steps, if they all come before a tick.
pub fn Timeline.forget_before(edit self, tick: Int) {
  claim identical(@now, old @now) and identical(@seen, (old @seen)[old @seen.size - @seen.size..])
  claim @seen.size == old @seen.size or @seen[0].tick() < tick

  while @kept.size > 1 and @kept[1].value.tick() < tick {
    @kept.remove_range(0, 1)
    @steps.remove_range(0, stride)
    @seen = proof_only(@seen[stride..])
  }
}

// A press is known by its tick and by how many came before it on that tick, since its position
// shifts as old steps are forgotten.
pub data PressId { tick: Int, earlier: Int }

// `tracks` has the handovers where they stood before the press.
pub data Entry { key id: PressId, position: Int, press: Press, tracks: Railway }

// The presses that were made on a tick or after it, oldest first.
pub fn Timeline.entries_from(self, earliest: Int) -> List<Entry> {
  claim every entry in result {
    @steps.get(entry.position) == :press(entry.press)
      and earliest <= entry.id.tick
      and entry.id.tick == @seen[entry.position].tick()
  }

  claim every at in 1..result.size { result[at - 1].position < result[at].position }
  claim every position, step in @steps {
    step == :tick
      or @seen[position].tick() < earliest
      or any entry in result { entry.position == position }
  }

  var entries = List<Entry>(), id = PressId { tick: @first().tick(), earlier: 0 }
  var tracks = copy @first().works.city.railway
  for position, step in @steps {
    :press(press) = step else {
      id = PressId { tick: id.tick + 1, earlier: 0 }
      continue
    }

    if id.tick >= earliest { entries.push(Entry { id, position, press, tracks }) }
    id.earlier += 1
    if press is :change(:move_handover(handover, site)) { tracks.move_handover(handover, site) }
  }

  entries
}

// The same steps from the same start pass through the same states.
pub proof fn retraces(one: Timeline, other: Timeline, position: Int) {
  require identical(one.seen[0], other.seen[0]), one.steps == other.steps
  require 0 <= position <= one.steps.size
  decreases position
  claim identical(one.seen[position], other.seen[position])

  if position > 0 { retraces(one, other, position - 1) }
}
