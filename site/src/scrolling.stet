// Keeps the room, the button and the seconds left in sight while they're needed.
import ./game
import ./inspection
import ./page_height

// Scrolls just far enough to show them.
pub fn show_play() {
  if game.phase == :over { return }
  Window.scroll_into_view("controls")
  Window.scroll_into_view("stage")
}

task show_play_at_start {
  restart on game.rounds_begun

  await next_draw()
  show_play()
}

// A phone's window is also resized as its address bar comes and goes, which mustn't undo a scroll.
task show_play_on_turning {
  loop {
    was_sideways = is_sideways()
    while is_sideways() == was_sideways { await Window.wait_for(["resize"]) }

    // A forecast could be pinned over the room.
    inspection.put_forecast_away()
    page_height.release()
    show_play()
  }
}

fn is_sideways() -> Bool { Window.matches_media("(orientation: landscape)") }
