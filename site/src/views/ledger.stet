// How the round stands: how near the wizard is, what's left to mend and what's still safe.
import ../art/wizard { Wizard }
import ../game
import ./beads

live seconds_left = game.current.seconds_left()

pub view Ledger() {
  <section class="panel ledger">
    <Road/>
    <Figures/>
    <div class="tally">
      <h3><beads.Symbol sort={:accident}/>"Undo"</h3>
      <ul id="accidents">
        for id, told in game.timeline.events key id {
          if told.kind is :accident(harm) { <Item id={id} name="{harm.name} {told.thing.name}"/> }
        }
      </ul>
    </div>
    <div class="tally">
      <h3><beads.Symbol sort={:precious}/>"Spare"</h3>
      <ul id="hearts">
        for id, told in game.timeline.events key id {
          if told.heart is some(name) { <Item id={id} name={name}/> }
        }
      </ul>
    </div>
  </section>
}

pub view Figures() {
  <p class="figures">
    <span role="timer">
      match game.phase {
        :studying => "The wizard is {@seconds_left} s away"
        :racing => <strong class.urgent={@seconds_left <= 5}>
          "He's home in {@seconds_left} s"
        </strong>
        :over => "The wizard is home"
      }
    </span>
    <span class="rewinds">
      "{game.rewound.size.with_noun("rewind", "rewinds")}, par {game.room.plan.size}"
    </span>
  </p>
}

view Item(id: Int, name: Str) {
  <li>
    if game.timeline.stands(id) { <span>{name}</span> } else { <del>{name}</del> }
  </li>
}

view Road() {
  <svg class="road" viewBox="0 0 340 46" aria-hidden="true">
    <path d="M0 44V32Q50 8 110 30T230 26T340 30V44Z" fill="#2e2757"/>
    <path d="M90 42l8-24l8 24ZM104 42l6-16l6 16ZM206 42l8-22l8 22Z" fill="#35605c"/>
    <path d="M2 44H338" stroke="#8a7a9a" stroke-width="2" stroke-dasharray="5 5"/>
    <path d="M312 44V16h22V44Z" fill="#8589a6"/>
    <path d="M308 17L323 0l15 17ZM318 44v-8a5 5 0 0 1 10 0v8Z" fill="#b8506f"/>
    <circle cx="323" cy="23" r="3" fill="#ffd35c"/>
    <Walker/>
  </svg>
}

view Walker() {
  live walked = if game.phase == :over {
    1.0
  } else {
    F64(game.current.elapsed_ms) / F64(game.current.allowed_ms())
  }

  <g id="walker" transform="translate({(12.0 + 284.0 * @walked).to_fixed(1)} 43) scale(0.18)">
    <g class.walking={game.phase == :racing}><Wizard/></g>
  </g>
}
