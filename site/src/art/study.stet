// The things from the wizard's study.
import ../condition { Condition }

pub view Candle(state: Condition) {
  if state.made == 0 {
    <Beehive/>
  } else {
    <circle cx="36" cy="-14" r="9" fill="none" stroke="#d9a13f" stroke-width="5"/>
    <rect x="-14" y="-64" width="28" height="56" rx="4" fill="#ffe9b8"/>
    <path d="M-14-56q5 18 9 2q4-4 6 6q4 6 6-6l7-2M0-64v-7" fill="none" stroke-width="1.8"/>
    <path d="M-34-12H34Q28 0 16 0H-16Q-28 0-34-12Z" fill="#d9a13f"/>
  }
  if state.made >= 2 and state.harm != :drenched {
    <circle cy="-80" r="44" fill="url(#lamplight)" stroke="none"/>
    <path
      class="flicker"
      d="M0-68c-16-2-8-20 0-32c8 12 16 30 0 32Z"
      fill="#ffe27a"
      stroke="#ff9a3d"
    />
  }
  if state.has_keepsake {
    <g class="keepsake" transform="translate(-38 -70) rotate(24)">
      <path d="M0 0C-24-26-26 4-6 3C-22 16-4 20 0 5C4 20 22 16 6 3C26 4 24-26 0 0Z" fill="#e6dcff"/>
      <path d="M0-4V9M0-4l-4-8M0-4l4-8"/>
    </g>
  }
}

view Beehive() {
  for at, half in [38, 37, 32, 23, 11] key at {
    <rect x={-half} y={-15 - 14 * at} width={2 * half} height="15" rx="7.5" fill="#e9b94f"/>
  }
  <path d="M-9 0v-10a9 9 0 0 1 18 0V0Z" fill="#241733"/>
  <ellipse cx="42" cy="-72" rx="4" ry="6" fill="#fff"/>
  <ellipse cx="42" cy="-63" rx="9" ry="6" fill="#ffd35c"/>
  <path d="M40-68v10M45-68v10"/>
}

pub view Spellbook(state: Condition) {
  match state.made {
    0 => {
      <path d="M-32-42H30V0H-32C-50 0-50-42-32-42Z" fill="#8a5c3a"/>
      <ellipse cx="30" cy="-21" rx="15" ry="21" fill="#e5c08a"/>
      <path d="M30-31a7 10 0 1 0 1 0M-34-30H-6M-22-14H6" fill="none"/>
    }
    1 => {
      for sheet in 0..4 {
        <path
          d="M-44 0L-26-24H44L30 0Z"
          fill="#fffaf0"
          transform="translate({sheet % 2 * 4} {-7 * sheet})"
        />
      }
    }
    else => {
      <path d="M-22 0L-8-20H8L22 0Z" fill="#8a5c3a"/>
      <rect x="-50" y="-70" width="100" height="58" rx="4" fill="#9a4fb0"/>
      <path d="M0-70q-22-12-44-4v54q22-6 44 4q22-10 44-4v-54q-22-8-44 4v54" fill="#fff3d8"/>
      <path
        d="M-36-62q14-3 28 2M-36-52q14-3 28 2M-36-42q14-3 28 2M-36-32q8-2 16 0"
        fill="none"
        stroke="#8a7a9a"
      />
      <path d="M22-62l8 27l-22-17h28l-22 17Z" fill="none" stroke="#c9405a"/>
    }
  }
  if state.has_keepsake {
    <g class="keepsake" transform="translate(42 -20) rotate(12)">
      <rect x="-15" y="-19" width="30" height="38" fill="#fff"/>
      <path d="M-8-12H8M-8-6H4" stroke="#8a7a9a"/>
      <path d="M-7 7l5 6l10-13" fill="none" stroke="#2f9c5a" stroke-width="4"/>
    </g>
  }
}

pub view Broom(state: Condition) {
  match state.made {
    0 => {
      <path d="M-5 0L-3-56H3L5 0Z" fill="#f4ead2"/>
      <path d="M-4-12h4M0-24h4M-3-36h3"/>
      <path
        d="M-18-48a15 15 0 0 1-4-28a22 20 0 0 1 44 0a15 15 0 0 1-4 28q-18 8-36 0Z"
        fill="#8fc46a"
      />
    }
    1 => <Twigs/>
    else => {
      <g transform="translate(-8 -5) rotate(14)">
        <rect x="-4" y="-102" width="8" height="60" rx="4" fill="#b97a48"/>
        <Twigs/>
      </g>
      <path d="M-28-70v12M-34-64h12M40-50v10M35-45h10M36-88v8M32-84h8" stroke="#7df3e1"/>
    }
  }
  if state.has_keepsake {
    <g class="keepsake" transform="translate(9 -76)" fill="#5a8ff0">
      <path d="M-2 0L-13 24l7-1l4 5l3-16l6 16l3-6l7 1L4 0Z"/>
      <circle r="13"/>
      <circle r="6" fill="#ffd35c"/>
    </g>
  }
}

view Twigs() {
  <path
    d="M-10-52H10L9-42Q28-26 30 0l-10-4l-6 4l-9-4l-7 4l-8-4l-8 4l-4-4l-8 4Q-28-26-9-42Z"
    fill="#e0b473"
  />
  <path d="M-5-34Q-14-22-15-10M0-34V-10M5-34Q14-22 15-10" fill="none" stroke="#8f6434"/>
  <rect x="-12" y="-46" width="24" height="7" rx="3" fill="#c9405a"/>
}

pub view Moonflower(state: Condition) {
  if state.made == 0 {
    <path d="M0 0C-24-2-14-30 4-38C16-24 20-2 0 0ZM0-8q-4-10 2-20" fill="#c9a468"/>
    return
  }

  <path
    d={if state.made == 1 { "M0-34V-50" } else { "M0-34q-6-22 0-42" }}
    fill="none"
    stroke="#6cb060"
    stroke-width="5"
  />
  <path d="M-2-44q-22 4-30-16q24-4 30 16ZM0-44q22 4 30-16q-24-4-30 16Z" fill="#79c45f"/>
  <path d="M-23-30H23L17 0H-17Z" fill="#cf7a50"/>
  <rect x="-27" y="-37" width="54" height="11" rx="3" fill="#e08f62"/>
  if state.has_keepsake {
    <g class="keepsake" transform="translate(0 -80)">
      for petal in 0..6 {
        <path d="M0 0q-15-14 0-25q15 11 0 25Z" fill="#f2f0ff" transform="rotate({petal * 60})"/>
      }
      <circle r="6" fill="#ffd35c"/>
    </g>
  } else if state.made >= 2 {
    <path d="M0-70q-18-8 0-30q18 22 0 30Z" fill="#cfc8f5"/>
  }
}
