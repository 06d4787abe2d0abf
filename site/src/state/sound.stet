// A small imitation of a piano.
import browser
import ../music/keys { Key }

// A browser allows sound only after a click or a key press, so this is made for the first note.
var audio: AudioContext? = none

// How loud each harmonic starts. The higher ones also die away sooner.
const harmonics: [F64; 4] = [0.22, 0.08, 0.04, 0.015]

fn frequency_of(key: Key) -> F64 { 440.0 * 2.0.pow(F64(key - 69) / 12.0) }

expect frequency_of(60).to_fixed(1) == "261.6"

pub fn strike(key: Key, length: Duration) {
  if @audio is none and window.supports("AudioContext") { @audio = AudioContext() }
  context = @audio else return
  now = context.current_time
  release = now + F64(length.ms()) / 1000.0
  for i, loudness in harmonics {
    tone = OscillatorNode(context, frequency: frequency_of(key) * F64(i + 1))
    volume = GainNode(context)
    volume.gain.set_value_at_time(0.0, now)
    volume.gain.linear_ramp_to_value_at_time(loudness, now + 0.005)
    volume.gain.set_target_at_time(0.0, now + 0.005, 0.7 / F64(i + 1))
    volume.gain.set_target_at_time(0.0, release, 0.04)
    tone.connect(volume)
    volume.connect(context.destination)
    tone.start(now)
    tone.stop(release + 0.3)
  }
}
