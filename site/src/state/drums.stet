// Sounds the drums while the show plays.
import browser
import ../rules/samba { Drum }

// Notes are set a little ahead, so that they keep time even when frames don't.
const lead_seconds = 0.03

pub var is_on = false

// A browser allows sound only after a press, so this is made when the drums are first turned on.
var audio: AudioContext? = none

pub fn toggle() {
  @is_on = not @is_on
  if @audio is none and window.supports("AudioContext") { @audio = AudioContext() }
}

// Plays what falls between two times, which are in beats.
pub fn play(from: F64, to: F64, tempo: Int) {
  if not @is_on { return }
  context = @audio else return
  for hit in samba.hits_between(from, to) {
    strike(
      context,
      hit.drum,
      context.current_time + lead_seconds + (hit.time - from) * 60.0 / F64(tempo),
    )
  }
}

fn strike(context: AudioContext, drum: Drum, start: F64) {
  end = start + drum.seconds
  tone = OscillatorNode(context, type: :triangle)
  tone.frequency.set_value_at_time(drum.pitch, start)
  tone.frequency.exponential_ramp_to_value_at_time(drum.pitch * drum.bend, end)
  volume = GainNode(context)
  volume.gain.set_value_at_time(drum.loudness, start)
  volume.gain.exponential_ramp_to_value_at_time(0.001, end)
  tone.connect(volume)
  volume.connect(context.destination)
  tone.start(start)
  tone.stop(end)
}
