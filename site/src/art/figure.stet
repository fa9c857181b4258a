// Draws any thing in any condition. Each drawing stands on the origin, and is about 100 units
// across.
import ../condition { Condition }
import ../lore
import ../things { Harm, Thing }
import ./creatures
import ./household
import ./study
import ./teapot
import ./woolens

pub view Figure(thing: Thing, state: Condition) {
  <g class="figure inked" data-made={state.made} data-harm={state.harm?.name}>
    <g class="pose">
      <g class.restless={state.is_restless}>
        <g class="appearing" key={state.made}><Drawing thing={thing} state={state}/></g>
      </g>
    </g>
    if state.harm is some(harm) { <Damage harm={harm}/> }
  </g>
}

// A thing as it should be, finished and unharmed.
pub view Portrait(thing: Thing) {
  <svg class="portrait inked" viewBox="-60 -106 120 112" role="img" aria-label={thing.label}>
    <Drawing thing={thing} state={Condition { made: lore.making_of(thing).size }}/>
  </svg>
}

view Drawing(thing: Thing, state: Condition) {
  match thing {
    :teapot => <teapot.Teapot state={state}/>
    :cozy => <woolens.Cozy state={state}/>
    :knitting => <woolens.Knitting state={state}/>
    :boots => <household.Boots state={state}/>
    :supper => <household.Supper state={state}/>
    :cat => <creatures.Cat state={state}/>
    :owl => <creatures.Owl state={state}/>
    :frog => <creatures.Frog state={state}/>
    :candle => <study.Candle state={state}/>
    :spellbook => <study.Spellbook state={state}/>
    :broom => <study.Broom state={state}/>
    :moonflower => <study.Moonflower state={state}/>
  }
}

view Damage(harm: Harm) {
  match harm {
    :smashed => <path d="M-62 0l6-9l5 9ZM50 0l9-8l3 8ZM30 0l4-6l6 6Z" fill="#6fb1f2"/>
    :toppled => <path d="M-48-62l-9-9M-34-76l-5-12M-55-44l-12-3" stroke="#ff8696" stroke-width="4"/>
    :tangled => {
      knot = "M-58-2C-20-30 70-10 44-38S-62-24-42-50S56-70 30-74S-50-10-14-8S40-90 8-80S20 10 58-4"
      <path d={knot} fill="none" stroke-width="6"/>
      <path d={knot} fill="none" stroke="#ffb3c0" stroke-width="3"/>
    }
    :singed => {
      for (x, y) in [(-46, 0), (24, 2), (48, -1)] key x {
        <g transform="translate({x} {y})">
          <g class="flicker">
            <path
              d="M0 0c-22-2-16-22-9-30q2 7 5 7q-2-13 7-22q0 12 9 22q8 20-12 23Z"
              fill="#ff6a3d"
            />
            <path d="M0-3q-12-4 1-19q11 16-1 19Z" fill="#ffe27a" stroke="none"/>
          </g>
        </g>
      }
    }
    :drenched => {
      <path d="M-58 1q0-9 22-7q36-6 72 0q24-2 24 7v16q-4 6-8 0V5H-48v8q-4 6-8 0Z" fill="#6fc8f2"/>
      <g class="dripping" fill="#9fdcff" stroke-width="1.5">
        for (x, y) in [(-40, -60), (-14, -88), (8, -50), (38, -76)] key x {
          <path d="M{x} {y}q12 17 0 18q-12-1 0-18Z"/>
        }
      </g>
    }
    :sooty => {
      <path d="M-56 0q10-16 24-8q10-8 22 2q14-10 28-1q22-14 38 7Z" fill="#3b3644"/>
      <g class="rising" fill="#77707f" stroke="none">
        for (x, y) in [(-42, -50), (-8, -76), (28, -56)] key x {
          <path d="M{x} {y}a7 7 0 0 1 1-13a9 9 0 0 1 17 0a7 7 0 0 1 0 13Z"/>
        }
      </g>
    }
  }
}
