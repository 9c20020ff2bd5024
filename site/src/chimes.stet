// Each kitchen has a bell that rings as its lunches arrive, so a timetable is also a tune.
import browser
import ./rules/atlas { Kitchen }

// These are the notes of raag Bhupali, which sound well in any order.
table hertz(kitchen: Kitchen) -> F64 {
  :nerul    => 392.0
  :mulund   => 441.0
  :borivali => 490.0
  :thane    => 588.0
  :juhu     => 653.3
  :vashi    => 784.0
}

pub var is_on = false

// A browser allows sound only after a click or a key press, so this is made by the first.
var audio: AudioContext? = none

pub fn toggle() {
  @is_on = not @is_on
  if @audio is none and window.supports("AudioContext") { @audio = AudioContext() }
}

pub fn ring(kitchen: Kitchen) {
  if not @is_on { return }
  context = @audio else return
  strike(context, hertz(kitchen), 0.1, 1.3)

  // A brief, untuned overtone is what makes it sound like steel.
  strike(context, hertz(kitchen) * 2.76, 0.025, 0.35)
}

fn strike(context: AudioContext, frequency: F64, loudness: F64, seconds: F64) {
  now = context.current_time
  tone = OscillatorNode(context, frequency: frequency, type: :sine)
  volume = GainNode(context)
  volume.gain.set_value_at_time(loudness, now)
  volume.gain.exponential_ramp_to_value_at_time(0.0005, now + seconds)
  tone.connect(volume)
  volume.connect(context.destination)
  tone.start(now)
  tone.stop(now + seconds)
}
