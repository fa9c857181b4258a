// Each thing's history in words. It tells all that the beads do, and can be read by keyboard.
import icons { Icon }
import widgets/tabs

import ../art/figure { Portrait }
import ../events
import ../favorite { Refusal }
import ../game
import ../inspection
import ../lore
import ../sorts { Sort }
import ../things { Thing }
import ./beads
import ./choosing

pub view Histories() {
  <section class="panel histories">
    <tabs.Tabs
      id="histories"
      aria-label="Histories"
      items={game.room.things}
      selected={inspection.thing}
      on.select={inspection.open_history(value)}
    >
      view label(thing) { <Portrait thing={thing}/> }
    </tabs.Tabs>
    <tabs.Panel id="histories">
      <Heading key={inspection.thing} thing={inspection.thing}/>
      <ol>
        for id in events.history_of(game.timeline.events, inspection.thing) { <Entry id={id}/> }
      </ol>
    </tabs.Panel>
  </section>
}

// The button is never disabled, since it says why not, and Space has to be heard while it has the
// focus.
view Heading(thing: Thing) {
  var refusal: Refusal? = none

  task forget_refusal {
    restart on game.phase

    @refusal = none
  }

  // The button may be at the very bottom of a phone's screen.
  task show_refusal {
    run while @refusal is not none

    await next_draw()
    Window.scroll_into_view("refusal")
  }

  <header>
    <h3>"{thing.label}, " <small>"once {lore.origin_of(thing)}"</small></h3>
    <button
      class="small favorite"
      class.locked={game.phase != :studying}
      aria-pressed={game.room.favorite == thing}
      on.click={@refusal = game.toggle_favorite(thing)}
    >
      <Icon name={icons.heart}/>"Favorite"
    </button>
  </header>
  <p id="refusal" role="status">
    if @refusal is some(refusal) { {favorite.why_not(thing, refusal)} }
  </p>
}

view Entry(id: Int) {
  live told = game.timeline.events[id]

  <li>
    <choosing.Line event_id={id} class="plain entry" class.looked-at={inspection.chosen_id == id}>
      <beads.Symbol sort={Sort.of(@told)}/>
      if game.timeline.stands(id) { <span>{@told.text}</span> } else { <del>{@told.text}</del> }
    </choosing.Line>
  </li>
}
