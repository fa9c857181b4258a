// The things that began as wool.
import ../condition { Condition }

pub view Cozy(state: Condition) {
  match state.made {
    0 => <Sheep/>
    1 => <g fill="#f4ead2" transform="translate(0 -27) scale(1.35)"><Yarn/></g>
    2 => {
      <path d="M-38 0l4-58h68l4 58Z" fill="#f4ead2"/>
      <path
        d="M-33-44H33M-34-28H34M-35-12H35"
        stroke="#e9893f"
        stroke-width="8"
        stroke-linecap="butt"
      />
      <path d="M-48-58H48" stroke="#d9a566" stroke-width="4"/>
    }
    else => {
      <path d="M-42 0C-46-96 46-96 42 0Z" fill="#f4ead2"/>
      <path
        d="M-22-58l7 5l8-6l7 6l7-6l8 6l7-5M-33-40l10 6l8-6l8 6l7-6l7 6l8-6l8 6l10-6"
        fill="none"
        stroke="#e9893f"
        stroke-width="6"
      />
      <path d="M-32-22H32" stroke="#3f8f8a" stroke-width="5" stroke-dasharray="0 10.6"/>
      <rect x="-45" y="-12" width="90" height="12" rx="5" fill="#e9893f"/>
      if state.is_restless {
        <path
          d="M40-28c30-34 34 14 10 4s12 34 10 44"
          fill="none"
          stroke="#f4ead2"
          stroke-width="3"
        />
      }
    }
  }
  if state.has_keepsake {
    <circle
      class="keepsake"
      cy="-82"
      r="11"
      fill="#ef7fa8"
      stroke="#ef7fa8"
      stroke-width="7"
      stroke-dasharray="0 6.9"
    />
  }
}

view Sheep() {
  <path d="M-18-20V-2M-6-20V-2M14-20V-2M26-20V-2" stroke="#2f2538" stroke-width="7"/>
  <path
    d="M-26-24a13 13 0 0 1-2-26a13 13 0 0 1 22-12a13 13 0 0 1 24 0a13 13 0 0 1 20 14a13 13 0 0 1-4 25a13 13 0 0 1-20 5a13 13 0 0 1-20 0a13 13 0 0 1-20-6Z"
    fill="#fffaf0"
  />
  <g fill="#55465f">
    <ellipse cx="-32" cy="-54" rx="22" ry="5"/>
    <ellipse cx="-32" cy="-47" rx="13" ry="17"/>
  </g>
  <path d="M-42-60q0-10 8-7q10-6 12 7q-10 5-20 0Z" fill="#fffaf0"/>
  <path d="M-38-49h0M-26-49h0" stroke="#fff" stroke-width="8"/>
  <path d="M-37-49h0M-27-49h0M-34-37h4" stroke-width="3.5"/>
}

view Yarn() {
  <circle r="20"/>
  <path
    d="M-18-8Q0-10 14 14M-12-16Q8-14 19 5M-20 1Q-6 0 5 19M-9 3L-13 15M-2 9L-5 19"
    fill="none"
    stroke-width="1.4"
  />
}

pub view Knitting(state: Condition) {
  if state.made >= 2 {
    <path d="M-22-34L30-92M22-34L-22-94" stroke="#e5d3b0" stroke-width="4"/>
    <path d="M30-92h0M-22-94h0" stroke="#e9a93f" stroke-width="9"/>
    <path d="M2-62L26-46V-28H-4Z" fill="#e2525c"/>
  }
  if state.made >= 1 { <g fill="#e2525c" transform="translate(-14 -42)"><Yarn/></g> }
  <path d="M-40-32H40L32 0H-32Z" fill="#cf9d5a"/>
  <path d="M-35-20H35M-33-10H33" stroke="#8f6434" stroke-width="3" stroke-dasharray="8 7"/>
  <rect x="-44" y="-37" width="88" height="9" rx="4" fill="#e0b473"/>
  if state.has_keepsake {
    <g class="keepsake">
      <path d="M4-62Q44-66 44-28V4H22V-26Q22-42 6-44Z" fill="#e2525c"/>
      <path
        d="M25-26H41M25-16H41M25-6H41M25 7v6M33 7v6M41 7v6"
        stroke="#ffe9b8"
        stroke-width="3.5"
      />
    </g>
  }
}
