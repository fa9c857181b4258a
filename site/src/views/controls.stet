// The one button that the game is played with.
import icons { Icon }

import ../game
import ../inspection
import ../scrolling

pub view HoldButton() {
  // With a handler for moves, the button follows the pointer outside its edges until it's let go.
  // A mouse sends no pointerup while any of its buttons is down, so this hears mouseup too. A press
  // may scroll the page, so a tap mustn't go on to click whatever is then under the finger.
  <button
    id="hold"
    class="hold"
    aria-label="Hold to rewind"
    aria-pressed={game.is_held}
    on.pointerdown={pointer_down(event)}
    on.pointermove={}
    on.pointerup={game.release(grip_of(event))}
    on.pointercancel={game.release(grip_of(event))}
    on.mouseup={if event.button == 0 { game.release(:mouse) }}
    on.touchend.prevent={}
    on.contextmenu.prevent={}
    on.keydown.enter.prevent={if not event.repeat { press(:enter) }}
  >
    <Icon name={icons.rewind}/>
    "Hold to rewind"
    <kbd class="wide-only">"Space"</kbd>
  </button>
}

fn press(grip: game.Grip) {
  game.press(grip)
  inspection.put_forecast_away()
  scrolling.show_play()
}

fn pointer_down(event: PointerEvent) {
  // Otherwise a tap is followed by a mouseup, as if the mouse had let go.
  if event.touch { event.prevent_default() }
  if event.button == 0 { press(grip_of(event)) }
}

fn grip_of(event: PointerEvent) -> game.Grip {
  if event.touch or event.pen { :touch(event.id) } else { :mouse }
}

// Space casts wherever the focus is. Otherwise it would press whichever button was last clicked.
pub fn key_down(event: KeyEvent) {
  if event.key != " " { return }
  event.prevent_default()
  if not event.repeat { press(:space) }
}

pub fn key_up(event: KeyEvent) {
  if game.is_reading_help { return }
  if event.key == "Enter" { game.release(:enter) }
  if event.key == " " {
    event.prevent_default()
    game.release(:space)
  }
}
