// The room's past, hanging between the things and the wand.
import ../events
import ../forecast
import ../game
import ../inspection
import ../layout
import ../sorts { Sort }
import ../things { Thing }
import ../threads { Thread }
import ./beads
import ./choosing

live points = layout.beads(game.room)
live all_threads = threads.threads_of(game.room)
live next_to_go = if game.phase == :over { none } else { game.timeline.latest(game.target) }

// The events that would come undone with the one that's being looked at, or else with the wand's
// next.
live doomed =
  doomed_with(if inspection.chosen_id is none { @next_to_go } else { inspection.chosen_id })

fn doomed_with(root: Int?) -> List<Int> {
  id = root else return []
  forecast.rewinding_to(game.timeline, id).undone
}

pub view Web() {
  <g id="web" class.forecasting={inspection.chosen_id is not none and not @doomed.is_empty()}>
    for thing in game.room.things { <Lane thing={thing}/> }
    for at, thread in @all_threads key at { <Strand thread={thread}/> }
    for at, thread in @all_threads key at { <Arrowhead thread={thread}/> }
    for id in 0..game.timeline.events.size { <Bead id={id}/> }
    if @next_to_go is some(id) { <Charge id={id}/> }
  </g>
}

// A band that gathers one thing's beads.
view Lane(thing: Thing) {
  live stops = events.history_of(game.room.start.events, thing).map(id => @points[id].text())

  <path class="lane" d="M{@stops.join("L")}"/>
}

view Strand(thread: Thread) {
  <Dyed thread={thread} class="thread" id="thread-{thread.cause}-{thread.effect}">
    <path class="casing" d={thread.path()}/>
    <path class="line" d={thread.path()} pathLength="1"/>
  </Dyed>
}

// These are drawn after all of the threads, so that one that passes over can't hide them.
view Arrowhead(thread: Thread) {
  if game.timeline.stands(thread.effect) {
    <Dyed thread={thread} class="arrowhead">
      <path class="arrow" d="M7 0L-7 6.5L-4 0L-7-6.5Z" transform={thread.arrow()}/>
    </Dyed>
  }
}

// Gives a part of a thread the thread's color and state.
view Dyed(thread: Thread, children: view(), ...g) {
  live cause = game.room.start.events[thread.cause]
  live effect = game.room.start.events[thread.effect]

  // A making or a keepsake that depends on a flaw only shares its past.
  live is_flaws_doing = @cause.is_flaw and @effect.kind is :mischief | :accident(_)

  <g
    class="dyed"
    class.trouble={@cause.kind == :mischief or @is_flaws_doing}
    class.golden={@effect.is_precious()}
    class.doomed={@doomed.has(thread.cause) and @doomed.has(thread.effect)}
    class.cut={not game.timeline.stands(thread.effect)}
    ...
  >
    children()
  </g>
}

view Bead(id: Int) {
  live told = game.room.start.events[id]

  <choosing.Bead
    event_id={id}
    class="bead"
    id="bead-{id}"
    class.undone={not game.timeline.stands(id)}
    class.doomed={@doomed.has(id)}
    class.has-heart={@told.is_precious()}
    transform="translate({@points[id].text()})"
  >
    <circle class="reach" r="21"/>
    <circle class="ghost" r="6"/>
    <g class="gem"><beads.Shape sort={Sort.of(@told)}/></g>
  </choosing.Bead>
}

// A ring closes round the bead that's about to be undone.
view Charge(id: Int) {
  <g class="charge" transform="translate({@points[id].text()}) rotate(-90) scale(1 -1)">
    <circle r="23" stroke-width="1.5"/>
    <circle
      class="filled"
      r="23"
      stroke-width="6"
      pathLength="1"
      stroke-dasharray="{game.current.charge().to_fixed(2)} 1"
    />
  </g>
}
