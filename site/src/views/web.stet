// The room's past, hanging between the things and the wand.
import ../events
import ../game
import ../layout
import ../threads { Thread }
import ./beads
import ../things

live points = layout.beads(game.room)
live all_threads = threads.threads_of(game.room)
live next_to_go = if game.phase == :over { none } else { game.timeline.latest(game.target) }

pub view Web() {
  for thing in game.room.things { <Lane thing={thing}/> }
  for at, thread in @all_threads key at { <Strand thread={thread}/> }
  for id in 0..game.timeline.events.size { <Bead id={id}/> }
  if @next_to_go is some(id) { <Charge id={id}/> }
}

// A band that gathers one thing's beads.
view Lane(thing: things.Thing) {
  live stops = events.history_of(game.room.start.events, thing).map(id => @points[id].text())

  <path class="lane" d="M{@stops.join("L")}"/>
}

view Strand(thread: Thread) {
  live cause = game.room.start.events[thread.cause]
  live effect = game.room.start.events[thread.effect]

  <g
    class="thread"
    id="thread-{thread.cause}-{thread.effect}"
    class.trouble={@cause.kind == :mischief}
    class.lucky={@cause.kind == :mischief and @effect.is_precious()}
    class.cut={not game.timeline.stands(thread.effect)}
  >
    <path class="line" d={thread.path()} pathLength="1"/>
    <path class="arrow" d="M7 0L-7 6.5L-4 0L-7-6.5Z" transform={thread.arrow()}/>
  </g>
}

view Bead(id: Int) {
  <g
    class="bead"
    id="bead-{id}"
    class.undone={not game.timeline.stands(id)}
    transform="translate({@points[id].text()})"
  >
    <circle class="ghost" r="6"/>
    <g class="gem"><beads.Shape sort={beads.sort_of(game.timeline.events[id])}/></g>
  </g>
}

// A ring closes round the bead that's about to be undone.
view Charge(id: Int) {
  <g class="charge" transform="translate({@points[id].text()}) rotate(-90) scale(1 -1)">
    <circle r="23" stroke-width="1.5"/>
    <circle
      class="filled"
      r="23"
      stroke-width="6"
      pathLength="1"
      stroke-dasharray="{game.current.charge().to_fixed(2)} 1"
    />
  </g>
}
