// Timetables to try, and how each pair of loops meshes.
import ../notices
import ../rules/atlas { End, Handover, Landing, Line }
import ../rules/mesh
import ../rules/timetable { Timetable }
import ../rules/words
import ../running

table swatch(timetable: Timetable) -> Str {
  :smooth    => "M0 6h40M0 14h40M0 22h40"
  :one_more  => "M-8 0l28 28M6 0l28 28M20 0l28 28"
  :one_fewer => "M20 0l-28 28M34 0l-28 28M48 0l-28 28"
  :lattice   => "M-2 0l28 28M14 0l28 28M34 0l-28 28"
}

const trains_shown = 16

// This is the longest bridge, and then a train just missed on the longest loop.
const longest_connection = 23

pub view Gearing() {
  <p>
    "Each lunch that arrives sets a tile in the wall, where a column is twelve ticks. Give the "
    "Island loop a thirteenth tile, and watch the stripes slide into diagonals."
  </p>
  <div class="timetables" role="group" aria-label="Timetables to try">
    for timetable in Timetable.all { <Choice timetable={timetable}/> }
  </div>
  <div class="timetables" role="group" aria-label="Each loop’s tiles and train">
    for line in Line.all { <Stepper line={line}/> }
  </div>
  <div>
    <h2>"Ticks to change trains"</h2>
    <small>"From each of the next {trains_shown} trains, if a carrier is free."</small>
  </div>
  for handover in Handover.all { <Mesh handover={handover}/> }
}

view Choice(timetable: Timetable) {
  live is_running = timetable.is_running(running.now.railway)

  <button
    class="plain choice"
    aria-label={timetable.title}
    aria-pressed={@is_running}
    on.click={running.try_timetable(timetable)}
  >
    <svg viewBox="0 0 40 28" aria-hidden="true"><path d={swatch(timetable)}/></svg>
    <b>{timetable.title}</b>
    <small>{words.lengths(timetable.lengths)}</small>
  </button>
}

view Stepper(line: Line) {
  <div class="stepper line-{line.name}">
    <button
      class="small"
      aria-label="Shorten the {line.title} loop"
      disabled={not running.now.allows(:remove_tile(line))}
      on.click={running.change(:remove_tile(line))}
    >
      "−"
    </button>
    <Length line={line}/>
    <button
      class="small"
      aria-label="Lengthen the {line.title} loop"
      disabled={not running.now.allows(:add_tile(line))}
      on.click={running.change(:add_tile(line))}
    >
      "+"
    </button>
    // Stops come and go as the city plays, and a disabled button would drop the keyboard's focus.
    <button
      class="small nudge"
      aria-label={words.command(running.now.railway, :nudge(line))}
      aria-disabled={not running.now.allows(:nudge(line))}
      on.click={nudge(line)}
    >
      "Nudge"
    </button>
  </div>
}

fn nudge(line: Line) {
  if words.nudge_refusal(running.now.railway, line) is some(reason) {
    notices.say_nudge_is_refused(reason)
  } else {
    running.change(:nudge(line))
  }
}

view Mesh(handover: Handover) {
  // Most lunches are bound for the Island loop, so that's the direction that's shown.
  live from = Landing {
    station: :handover(handover),
    end: if handover == :west { End.near } else { End.far },
  }

  live connections = mesh.connections(running.now.railway, @from, trains_shown)

  <section class="mesh mesh-{handover.name}">
    <h3><Length line={@from.line()}/>" → "<Length line={@from.opposite().line()}/></h3>
    <p>"repeats in {mesh.cycle(running.now.railway, handover)} ticks"</p>
    <ol class="line-{@from.line().name}">
      for index, ticks in @connections key index {
        <li style.background-size="100% {ticks * 100 / longest_connection}%">"{ticks}"</li>
      }
    </ol>
  </section>
}

view Length(line: Line) {
  <span class="line-{line.name}">"{line.title} {running.now.railway.track(line).length}"</span>
}
