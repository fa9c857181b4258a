// The picture of the room.
import ../art/figure { Figure }
import ../art/teapot { ShardOutlines }
import ../condition { Condition }
import ../game
import ../inspection
import ../layout
import ../things { Thing }
import ./apprentice { Apprentice, Beam }
import ./scenery { Scenery }
import ./web { Web }

pub view Stage() {
  <svg
    id="stage"
    class="stage"
    viewBox="0 0 {layout.width} {layout.height}"
    role="img"
    aria-label="The wizard's room"
  >
    <ShardOutlines/>
    <Scenery/>
    if game.phase != :over { <Beam/> }
    for place, thing in game.room.things key thing { <Shelf thing={thing} place={place}/> }
    <Web/>
    <Apprentice/>
    for id in game.timeline.undone { <Notice id={id}/> }
  </svg>
}

view Shelf(thing: Thing, place: Int) {
  live middle = layout.thing_at(place, game.room.things.size)

  // A click is only a short cut to the thing's tab, which the keyboard can reach.
  <g
    class="shelf"
    role="presentation"
    id="shelf-{thing.name}"
    class.targeted={game.target == thing and game.phase != :over}
    transform="translate({@middle.text()})"
    on.click={inspection.open_history(thing)}
  >
    <circle r="92" fill="url(#lamplight)"/>
    <circle class="halo" r="92" fill="url(#spell-light)"/>
    <rect class="plaque" x="-52" y="52" width="104" height="27" rx="7"/>
    <rect class="plank" x="-66" y="46" width="132" height="10" rx="4"/>
    <text y="73">{thing.label}</text>
    <g transform="translate(0 46) scale(1.08)">
      <Figure thing={thing} state={Condition.of(game.timeline, thing)}/>
    </g>
  </g>
}

// Floats up from a thing when one of its accidents or precious events comes undone.
view Notice(id: Int) {
  told = game.room.start.events[id]
  place = game.room.things.find(told.thing) else return

  <g class="notice" transform="translate({layout.thing_at(place, game.room.things.size).text()})">
    if told.heart is some(name) {
      <text class="lost" y="14">"Lost"</text>
      <text class="lost" y="38">"{name}!"</text>
    } else if told.kind is :accident(harm) {
      <text class="mended" y="-14">"Un-{harm.name}!"</text>
    }
  </g>
}
