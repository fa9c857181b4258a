// The tower room, behind everything that's played with.

pub view Scenery() {
  <defs>
    <radialGradient id="wall" cx="0.5" cy="0.75" r="0.85">
      <stop offset="0" stop-color="#211a44"/>
      <stop offset="0.45" stop-color="#2b2254"/>
      <stop offset="0.7" stop-color="#483772"/>
      <stop offset="1" stop-color="#2a2050"/>
    </radialGradient>
    <radialGradient id="lamplight">
      <stop offset="0" stop-color="#ffd9a0" stop-opacity="0.4"/>
      <stop offset="1" stop-color="#ffd9a0" stop-opacity="0"/>
    </radialGradient>
    <radialGradient id="spell-light">
      <stop offset="0" stop-color="#7df3e1" stop-opacity="0.7"/>
      <stop offset="1" stop-color="#7df3e1" stop-opacity="0"/>
    </radialGradient>
    <pattern id="stones" width="180" height="88" patternUnits="userSpaceOnUse">
      <g fill="#fff" opacity="0.028">
        <rect x="2" y="2" width="104" height="40" rx="9"/>
        <rect x="110" y="2" width="68" height="40" rx="9"/>
        <rect x="-40" y="46" width="90" height="40" rx="9"/>
        <rect x="54" y="46" width="82" height="40" rx="9"/>
        <rect x="140" y="46" width="90" height="40" rx="9"/>
      </g>
    </pattern>
  </defs>
  <rect width="1000" height="720" fill="url(#wall)"/>
  <rect width="1000" height="660" fill="url(#stones)"/>
  <Floor/>
  <NightWindow/>
  <Herbs/>
  <Clutter/>
}

view Floor() {
  <rect y="660" width="1000" height="60" fill="#432b3c"/>
  <path
    d="M0 660H1000M0 677H1000M0 698H1000M130 660v17M290 677v21M90 698v22M760 660v17M890 677v21"
    stroke="#2e1d30"
    stroke-width="3"
  />
  <ellipse cx="500" cy="704" rx="190" ry="30" fill="#7c3350"/>
  <ellipse
    cx="500"
    cy="704"
    rx="170"
    ry="22"
    fill="none"
    stroke="#c98d58"
    stroke-width="3"
    stroke-dasharray="10 7"
  />
}

view NightWindow() {
  <g transform="translate(72 84)">
    <path d="M-40 56V-14a40 40 0 0 1 80 0V56Z" fill="#121a44"/>
    <path
      d="M-12-34a17 17 0 1 0 14 27a15 15 0 0 1-14-27"
      fill="#fdf0c2"
      transform="translate(-7 6)"
    />
    <path
      d="M18-26h0M27-2h0M14 26h0M-24 28h0"
      stroke="#fdf0c2"
      stroke-width="3"
      stroke-linecap="round"
    />
    <path d="M-40 56V44q22-14 42-2q18-12 38-4V56Z" fill="#1d3a52"/>
    <path
      d="M-40 56V-14a40 40 0 0 1 80 0V56M0-54V56M-40 12H40M-48 58H48"
      fill="none"
      stroke="#5d4a7d"
      stroke-width="6"
      stroke-linecap="round"
    />
  </g>
}

view Herbs() {
  for (x, drop) in [(886, 26), (926, 58), (964, 34)] key x {
    <g transform="translate({x} {drop})" opacity="0.75">
      <path d="M0-60V4" stroke="#a88c6a" stroke-width="2"/>
      <path d="M0 0q-20 22-14 44q12-12 14-44q20 22 14 44q-12-12-14-44" fill="#4f7d62"/>
      <path d="M0 0q-11 32 0 54q11-22 0-54" fill="#6c9a70"/>
    </g>
  }
}

view Clutter() {
  <g transform="translate(40 684)" opacity="0.7">
    <rect y="-18" width="84" height="18" rx="3" fill="#6b3a5a"/>
    <rect x="9" y="-35" width="70" height="16" rx="3" fill="#3c5a7d"/>
    <rect x="3" y="-50" width="66" height="14" rx="3" fill="#7d6440"/>
    <path d="M12-18V0M70-18V0M22-35v16M56-50v14" stroke="#c9a468" stroke-width="3"/>
  </g>
  <g transform="translate(900 684)" opacity="0.7">
    <path d="M-6-58h12v16a22 22 0 1 1-12 0Z" fill="#4d7d8a"/>
    <path d="M42-76h10v26q12 6 12 18V0H30V-32q0-12 12-18Z" fill="#7a4d8a"/>
    <path d="M0-66v9M47-84v9" stroke="#a88c6a" stroke-width="9"/>
  </g>
}
