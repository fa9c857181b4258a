// How a bead, or a line of a history, is chosen. Handlers can't be shared between an SVG tag and an
// HTML one, so each has these five, for the same reasons:
// - pointermove: a mouse chooses by moving, since it also enters whatever is scrolled under it.
// - pointerleave: a mouse takes the forecast away with it. A finger leaves as soon as it's lifted,
//   which would give no time to read.
// - pointerup: a finger that moves is scrolling, so it chooses as it lifts, which is heard where it
//   came down.
// - touchend: a tap's click is prevented, since it goes to whatever is under the finger by then.
// - click: Enter clicks a line. A bead has to listen too, since a finger is wider than it is, and
//   the browser gives a tap to the nearest thing that listens for clicks.
import ../game
import ../inspection { ChosenEvent, Via }

pub view Bead(event_id: Int, children: view(), ...g) {
  // The keyboard can't reach a bead, and has its line instead.
  <g
    role="presentation"
    on.pointermove={if not event.touch { choose(event_id, :bead) }}
    on.pointerleave={if not event.touch { leave(event_id) }}
    on.pointerup={choose(event_id, :bead)}
    on.touchend.prevent={}
    on.click={choose(event_id, :bead)}
    ...
  >
    children()
  </g>
}

pub view Line(event_id: Int, children: view(), ...button) {
  <button
    on.pointermove={if not event.touch { choose(event_id, :line) }}
    on.pointerleave={if not event.touch { leave(event_id) }}
    on.pointerup={choose(event_id, :line)}
    on.touchend.prevent={}
    on.click={choose(event_id, :line)}
    on.focus={choose(event_id, :line)}
    on.blur={leave(event_id)}
    ...
  >
    children()
  </button>
}

fn choose(id: Int, via: Via) {
  inspection.choose(game.timeline.events[id].thing, ChosenEvent { id, via })
}

fn leave(id: Int) {
  if inspection.chosen_id == id { inspection.put_forecast_away() }
}
