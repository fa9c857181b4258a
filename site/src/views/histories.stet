// Each thing's history in words. It tells all that the beads do, and can be read by keyboard.
import widgets/tabs

import ../art/figure { Portrait }
import ../events
import ../game
import ../inspection
import ../lore
import ./beads

pub view Histories() {
  <section class="panel histories">
    <tabs.Tabs
      id="histories"
      aria-label="Histories"
      items={game.room.things}
      selected={inspection.thing}
      on.select={inspection.look_at_thing(value)}
    >
      view label(thing) { <Portrait thing={thing}/> }
    </tabs.Tabs>
    <tabs.Panel id="histories">
      <h3>"{inspection.thing.label}, " <small>"once {lore.origin_of(inspection.thing)}"</small></h3>
      <ol>
        for id in events.history_of(game.timeline.events, inspection.thing) { <Entry id={id}/> }
      </ol>
    </tabs.Panel>
  </section>
}

view Entry(id: Int) {
  live told = game.timeline.events[id]

  <li>
    <button
      class="plain entry"
      class.looked-at={inspection.event_id == id}
      on.pointerenter={inspection.look_at_event(@told.thing, id)}
      on.pointerleave={inspection.pointer_left(event)}
      on.click={inspection.look_at_event(@told.thing, id)}
      on.focus={inspection.look_at_event(@told.thing, id)}
      on.blur={if inspection.event_id == id { inspection.look_away() }}
    >
      <beads.Symbol sort={beads.sort_of(@told)}/>
      if game.timeline.stands(id) { <span>{@told.text}</span> } else { <del>{@told.text}</del> }
    </button>
  </li>
}
