// The browser's sound. It's behind a port so that a test can listen.
import browser

pub port Speaker {
  // Waking takes a moment, and only works once the browser allows sound.
  wake()
  is_awake() -> Bool

  // A speaker that isn't awake would keep the note back, and play it late.
  ring(frequency: F64, delay_seconds: F64)
}

// A browser allows sound only after a press, so this isn't made until then.
var audio: AudioContext? = none

pub data WebAudio {}

pub WebAudio is Speaker {
  fn wake(self) { resume() }
  fn is_awake(self) -> Bool { speaker.audio is some(context) and context.state == :running }
  fn ring(self, frequency: F64, delay_seconds: F64) { play_note(frequency, delay_seconds) }
}

action resume() {
  restart if running

  if @audio is none and window.supports("AudioContext") { @audio = AudioContext() }
  context = @audio else return

  // A speaker that can't be woken stays asleep, and the game goes on without it.
  await context.resume() catch _ { return }
}

fn play_note(frequency: F64, delay_seconds: F64) {
  context = @audio else return

  start = context.current_time + delay_seconds
  tone = OscillatorNode(context, frequency: frequency, type: :triangle)
  volume = GainNode(context, gain: 0.0)
  volume.gain.set_value_at_time(0.001, start)
  volume.gain.exponential_ramp_to_value_at_time(0.1, start + 0.03)
  volume.gain.exponential_ramp_to_value_at_time(0.001, start + 0.6)
  tone.connect(volume)
  volume.connect(context.destination)
  tone.start(start)
  tone.stop(start + 0.6)
}
