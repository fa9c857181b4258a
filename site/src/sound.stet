// The game's chimes.
import browser
import storage

import ./game

const middle_c = 261.63

live saved = storage.slot("is_muted", false)
pub live is_muted = @saved.value

// A browser allows sound only after a press, so this is made for the first note.
var audio: AudioContext? = none

pub fn toggle() { @saved.set(not @is_muted) }

// Each event that comes undone has a note, so a long cascade can be heard.
task play_rewind {
  restart on game.last_rewind

  last = game.last_rewind else return
  for at, id in last.undone {
    told = game.timeline.events[id]
    semitones = if told.is_precious() { -6 } else { [19, 16, 14, 12, 9][at % 5] }
    chime(if told.is_accident() { semitones + 12 } else { semitones }, 0.07 * F64(at))
  }
}

task play_verdict {
  run while game.phase == :over

  stars = game.current.verdict().stars
  tune: List<Int> = if stars == 0 { [-1, -2, -3] } else { [12, 16, 19, 24][..stars + 1] }
  for at, semitones in tune { chime(semitones, 0.6 + 0.16 * F64(at)) }
}

fn chime(semitones: Int, delay_seconds: F64) {
  if @is_muted { return }
  if @audio is none and window.supports("AudioContext") { @audio = AudioContext() }
  context = @audio else return

  start = context.current_time + delay_seconds
  frequency = middle_c * (F64(semitones) / 12.0).exp2()
  tone = OscillatorNode(context, frequency: frequency, type: :triangle)
  volume = GainNode(context, gain: 0.0)
  volume.gain.set_value_at_time(0.001, start)
  volume.gain.exponential_ramp_to_value_at_time(0.1, start + 0.03)
  volume.gain.exponential_ramp_to_value_at_time(0.001, start + 0.6)
  tone.connect(volume)
  volume.connect(context.destination)
  tone.start(start)
  tone.stop(start + 0.6)
}
