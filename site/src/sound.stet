// The game's chimes.
import storage

import ./game
import ./speaker { Speaker }

const middle_c = 261.63

live saved = storage.slot("is_muted", false)
pub live is_muted = @saved.value

pub fn toggle() { @saved.set(not @is_muted) }

// A key or the mouse allows sound as it goes down, but a finger only as it's lifted, so this tries
// at both. That's over half a second before any chime is due.
task wake_speaker {
  run while game.phase != :studying and not @is_muted
  restart on game.is_held

  Speaker.wake()
}

// Each event that comes undone has a note, so a long cascade can be heard.
task play_rewind {
  restart on game.last_rewind

  last = game.last_rewind else return
  for at, id in last.undone {
    told = game.timeline.events[id]
    semitones = if told.is_precious() { -6 } else { [19, 16, 14, 12, 9][at % 5] }
    chime(if told.is_accident() { semitones + 12 } else { semitones }, 0.07 * F64(at))
  }
}

task play_verdict {
  run while game.phase == :over

  play_tune(game.current.verdict().stars)
}

// The speaker may still be waking as the round ends, so it isn't asked until the tune is due.
action play_tune(stars: Int) {
  overlap if running

  await sleep(600ms)
  tune: List<Int> = if stars == 0 { [-1, -2, -3] } else { [12, 16, 19, 24][..stars + 1] }
  for at, semitones in tune { chime(semitones, 0.16 * F64(at)) }
}

pub fn chime(semitones: Int, delay_seconds: F64) {
  // No chime is left waiting for the speaker to wake.
  claim before Speaker.ring(_, _) { last Speaker.is_awake() returned true }

  if @is_muted or not Speaker.is_awake() { return }
  Speaker.ring(middle_c * (F64(semitones) / 12.0).exp2(), delay_seconds)
}
