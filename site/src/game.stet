// The round that's being played, and the frames that move it on.
import ./dealer
import ./evenings { Evening }
import ./round { Round }

pub var current = Round(dealer.deal(:monday, 1), Evening.monday.ms_per_place())

// The round changes at every frame. Views that read just these parts are redrawn far less often.
pub live room = @current.room
pub live timeline = @current.timeline
pub live phase = @current.phase
pub live target = @current.target()
pub live is_held = @current.is_held()

pub fn press() { @current.press() }
pub fn release() { @current.release() }

task swing {
  run while @phase != :over

  var last_frame = (await Window.next_frame()).to_int_clamped()
  loop {
    now = (await Window.next_frame()).to_int_clamped()

    // A hidden tab gets no frames, and the wizard shouldn't gain from that.
    @current.advance(min(now - last_frame, 50))
    last_frame = now
  }
}

// A key that's let go in another window is never reported.
task release_on_leaving {
  loop {
    await Window.wait_for(["blur"])
    release()
  }
}
