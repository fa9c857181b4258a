// The room's past, hanging between the things and the wand.
import ../game
import ../layout
import ./beads

live points = layout.beads(game.room)
live next_to_go = if game.phase == :over { none } else { game.timeline.latest(game.target) }

pub view Web() {
  for id in 0..game.timeline.events.size { <Bead id={id}/> }
  if @next_to_go is some(id) { <Charge id={id}/> }
}

view Bead(id: Int) {
  <g
    class="bead"
    id="bead-{id}"
    class.undone={not game.timeline.stands(id)}
    transform="translate({@points[id].text()})"
  >
    <circle class="ghost" r="6"/>
    <g class="gem"><beads.Shape sort={beads.sort_of(game.timeline.events[id])}/></g>
  </g>
}

// A ring closes round the bead that's about to be undone.
view Charge(id: Int) {
  <g class="charge" transform="translate({@points[id].text()}) rotate(-90) scale(1 -1)">
    <circle r="23" stroke-width="1.5"/>
    <circle
      class="filled"
      r="23"
      stroke-width="6"
      pathLength="1"
      stroke-dasharray="{game.current.charge().to_fixed(2)} 1"
    />
  </g>
}
