// The open station's head carrier works out his advice here, once for everywhere that it's shown.
import ../rules/advice { Advice }
import ../running
import ./desk

// This is none until he has finished counting.
pub var opinion: Advice? = none

task think {
  restart on desk.open_station, running.interventions

  @opinion = none
  station = desk.open_station else return

  // Trials take a moment, so they wait for a run of changes to end.
  await sleep(450ms)

  // Each rest lets the page draw a frame and hear its buttons.
  @opinion = await advice.advise(running.now, station, rest: () => await sleep(1ms))
}
