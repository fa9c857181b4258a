// The one button that the game is played with.
import icons { Icon }

import ../game

pub view HoldButton() {
  // With a handler for moves, the button follows the pointer outside its edges until it's let go.
  <button
    id="hold"
    class="hold"
    aria-label="Hold to rewind"
    aria-pressed={game.is_held}
    on.pointerdown={if event.button == 0 { game.press() }}
    on.pointermove={}
    on.pointerup={game.release()}
    on.pointercancel={game.release()}
    on.contextmenu.prevent={}
    on.keydown.enter.prevent={if not event.repeat { game.press() }}
  >
    <Icon name={icons.rewind}/>
    "Hold to rewind"
    <kbd class="wide-only">"Space"</kbd>
  </button>
}

// Space casts wherever the focus is. Otherwise it would press whichever button was last clicked.
pub fn key_down(event: KeyEvent) {
  if event.key != " " { return }
  event.prevent_default()
  if not event.repeat { game.press() }
}

pub fn key_up(event: KeyEvent) {
  if game.is_reading_help { return }
  if event.key == " " { event.prevent_default() }
  if event.key is " " | "Enter" { game.release() }
}
