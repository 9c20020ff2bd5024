import ./atlas { Line }
import ./city { Change }
import ./clockwork { Clockwork }
import ./samples { Action, act, long_session, play_to, vashi_loan }
import ./snapshot { Pin }
import ./words

// README.md's rules under "Going back", done plainly. This model forgets nothing, and keeps a whole
// copy from before each press. Other states are found by running a bare clockwork on from the press
// before them.
data Made { press: Press, before: Plain, after: Plain }
data Plain { works: Clockwork, pins: List<Pin> = [] }
data Place { now: Plain, made: List<Made> = [] }
data Model { opening: Plain, here: Place, left: Place? = none, furthest: Int = 456 }

fn Model.new() -> Model {
  var works = Clockwork()
  works.run(456)
  Model { opening: Plain { works }, here: Place { now: Plain { works } } }
}

fn Plain.tick(self) -> Int { @works.city.tick }

fn Plain.apply(edit self, change: Change) {
  if not @works.city.allows(change) { return }
  @works.apply(change)
  column = @tick() / 12
  @pins = @pins.filter(pin => pin.column != column and pin.column > column - 120)
  @pins.push(Pin { column, text: words.outcome(@works.city, change) })
}

fn Model.earliest(self) -> Int { max(456, @furthest - 6000) }

fn Model.listed(self) -> List<Made> { @here.made.filter(it => it.before.tick() >= @earliest()) }

fn Model.play(edit self, ticks: Int) {
  @here.now.works.run(ticks)
  @furthest = max(@furthest, @here.now.tick())
  if @left is some(left) and @here.now.tick() > left.now.tick() { @left = none }
}

fn Model.press(edit self, press: Press) {
  before = copy @here.now
  match press {
    :change(change) => @here.now.apply(change)
    :timetable(timetable) => for line in Line.all {
      wanted = timetable.lengths[Int(line)]
      while @here.now.works.city.railway.track(line).length != wanted {
        is_short = @here.now.works.city.railway.track(line).length < wanted
        @here.now.apply(if is_short { :add_tile(line) } else { :remove_tile(line) })
      }
    }
  }

  if @here.now.works == before.works { return }
  @here.made.push(Made { press, before, after: @here.now })
  @left = none
}

fn Model.go_back(edit self, ticks: Int) {
  tick = max(@here.now.tick() - ticks, @earliest())
  if tick == @here.now.tick() { return }
  if @left is none { @left = @here }
  @here.made.retain(made => made.before.tick() <= tick)
  @here.now = @here.made.last()?.after else @opening
  @here.now.works.run(tick - @here.now.tick())
}

fn Model.undo(edit self, presses: Int) {
  if not (1 <= presses <= @listed().size) { return }
  if @left is none { @left = @here }
  for _ in 0..presses {
    @here.now = (@here.made.pop() else panic("it was listed")).before
  }
}

fn Model.act(edit self, action: Action) {
  match action {
    :play(ticks) => @play(ticks)
    :press(press) => @press(press)
    :step_back => @go_back(1)
    :wind_back => @go_back(192)
    :undo => @undo(1)
    :choose(index) => @undo(@listed().size - index % 4)
    :return_trip => if @left.take() is some(left) { @here = left }
  }
}

test "a run agrees with a plain model, whatever is pressed" (actions: [Action; 16]) {
  set_time_limit(120s)
  expect_agreement(actions)
}

test "a long run agrees with a plain model, even once its start is out of reach" {
  set_time_limit(120s)
  expect_agreement(long_session(each(0..8)))
}

fn expect_agreement(actions: [Action]) {
  var run = Run(), model = Model()
  for action in actions {
    act(edit run, action)
    model.act(action)
    expect run.present.now.works == model.here.now.works
    expect run.present.now.pins == model.here.now.pins
    expect run.return_tick() == model.left?.now.tick()
    expect run.entries().map(it => (it.id.tick, it.press))
      == model.listed().map(it => (it.before.tick(), it.press))
    expect run.can_jump(:undo) == not model.listed().is_empty()
    for jump in [Jump.step_back, :wind_back] {
      expect run.can_jump(jump) == (model.here.now.tick() > model.earliest())
    }
  }
}

test "the earliest tick brings back columns that the wall has forgotten, and their pins" {
  var run = Run()
  _ = run.press(:change(:add_tile(:island)))
  play_to(edit run, 1000)
  then = copy run.present.now
  _ = run.press(vashi_loan)
  play_to(edit run, 7000)
  expect run.present.now.works.wall.total == 4556
    and run.entries().map(it => it.press) == [vashi_loan]
  expect run.jump(:undo) and run.present.now == then and then.works.wall.total == 636
  expect [Jump.step_back, :wind_back, :undo].all(jump => not run.can_jump(jump))
  expect run.jump(:return_trip)
  play_to(edit run, 7001)
  expect run.entries().is_empty() and not run.can_jump(:undo)
}

test "going back and changing course doesn't bring the earliest tick back" {
  var run = Run()
  play_to(edit run, 7000)
  for _ in 0..10 { _ = run.jump(:wind_back) }
  _ = run.press(vashi_loan)
  while run.jump(:wind_back) {}
  expect (run.tick(), run.return_tick()) == (1000, 5080)
}

test "a long run keeps no more steps than it can reach, and one stride" {
  var run = Run()
  for tick in 457..=20_000 {
    play_to(edit run, tick)
    expect run.present.steps.size <= 6200
  }
}
