// The cat, the owl and the frog.
import ../condition { Condition }

pub view Cat(state: Condition) {
  <rect x="-50" y="-14" width="100" height="14" rx="7" fill="#b8506f"/>
  match state.made {
    0 => <path d="M-46-12q46-24 92 0q-46 10-92 0Z" fill="#d0688a"/>
    1 => <g fill="#f0a04b" transform="translate(0 -9) scale(0.55 0.78)"><SittingCat/></g>
    else => <g fill="#f0a04b" transform="translate(4 -9)"><SittingCat/></g>
  }
  if state.has_keepsake {
    <g class="keepsake" fill="#d9d4e8" transform="translate(-40 0) scale(0.48)" stroke-width="4">
      <SittingCat/>
    </g>
  }
}

view SittingCat() {
  <path d="M24-2q34 0 28-38q-6-8-10 1q4 26-18 26Z"/>
  <path d="M-22 0C-44-12-30-50-12-52H12C30-50 44-12 22 0Z"/>
  <path d="M-13 0q-6-32 13-36q19 4 13 36ZM0-14V0" fill="#fff3d8"/>
  <path d="M-24-62L-23-90L-8-78H8L23-90L24-62C28-32-28-32-24-62Z"/>
  <path d="M-10-63v3M10-63v3" stroke-width="5"/>
  <path
    d="M-7-51q4 4 7-3q3 7 7 3M-18-54l-15-2M-18-50l-14 4M18-54l15-2M18-50l14 4"
    fill="none"
    stroke-width="1.6"
  />
  <path d="M-5-76v5M0-76v7M5-76v5" stroke="#00000040"/>
}

pub view Owl(state: Condition) {
  match state.made {
    0 => {
      <path d="M0 0C-38 0-22-58 0-58S38 0 0 0Z" fill="#fff3d8"/>
      <path d="M-8-38h0M9-28h0M-5-16h0M6-46h0" stroke="#c9a468" stroke-width="5"/>
    }
    1 => {
      <circle cy="-36" r="24" fill="#d9d4e8"/>
      <g transform="translate(0 -42) scale(0.72)"><OwlFace/></g>
      <path d="M-26-28l9 8l8-7l9 8l9-8l8 7l9-8Q26 0 0 0T-26-28Z" fill="#fff3d8"/>
    }
    else => {
      <path d="M-28-94L-12-84H12L28-94L30-66C46-20 24-4 0-4S-46-20-30-66Z" fill="#a87850"/>
      <ellipse cy="-28" rx="19" ry="21" fill="#f0dcb4"/>
      <path d="M-11-34q4 5 8 0M3-34q4 5 8 0M-4-23q4 5 8 0" fill="none" stroke-width="1.6"/>
      <path d="M-32-56q-16 26-4 46q18-16 4-46ZM32-56q16 26 4 46q-18-16-4-46Z" fill="#7d5538"/>
      <g transform="translate(0 -64)"><OwlFace/></g>
      <path d="M-14-6v5M-8-6v5M8-6v5M14-6v5" stroke="#ffb43f" stroke-width="4"/>
    }
  }
  if state.has_keepsake {
    <g class="keepsake" transform="translate(36 -17) rotate(-14)">
      <path d="M-20-13H20V13H-20ZM-20-13L0 2L20-13" fill="#fffaf0"/>
      <circle cy="2" r="4.5" fill="#e2525c" stroke="none"/>
    </g>
  }
}

view OwlFace() {
  for x in [-13, 13] {
    <circle cx={x} r="13" fill="#fff3d8"/>
    <circle cx={x} r="6.5" fill="#241733" stroke="#ffb43f" stroke-width="3"/>
  }
  <path d="M-5 6H5L0 17Z" fill="#ffb43f"/>
}

pub view Frog(state: Condition) {
  match state.made {
    0 => <Prince/>
    1 => {
      <path
        d="M-20-64H20C52-44 40 0 18 0H-18C-40 0-52-44-20-64Z"
        fill="#9fdcff"
        fill-opacity="0.75"
      />
      <path d="M-32-46q8-5 16 0t16 0t16 0t16 0" fill="none" stroke="#fff"/>
      <path d="M0-30q10 6 24-4q-6 18-24 12a11 10 0 1 1 0-8Z" fill="#4f8f4a"/>
      <path d="M-14-28h0" stroke="#fff" stroke-width="4"/>
    }
    else => {
      <g fill="#79c45f">
        <path d="M-20-8C-26-50-62-34-38-6L-50 0H-14ZM20-8C26-50 62-34 38-6L50 0H14Z"/>
        <path d="M-20 0C-32-14-26-28-30-36C-42-70 42-70 30-36C26-28 32-14 20 0Z"/>
        <path d="M-13 0q-5-26 13-26t13 26Z" fill="#e4f2b0"/>
        for x in [-17, 17] {
          <circle cx={x} cy="-61" r="11"/>
          <circle cx={x} cy="-61" r="5.5" fill="#241733" stroke="#fff" stroke-width="3.5"/>
        }
      </g>
      <path d="M-19-43q19 14 38 0" fill="none"/>
    }
  }
  if state.has_keepsake {
    <path class="keepsake" d="M-12-68l-5-23l10 8l7-13l7 13l10-8l-5 23Z" fill="#ffd35c"/>
  }
}

view Prince() {
  <path d="M-16-56L-34-4H34L16-56Z" fill="#c9405a"/>
  <path d="M-7-24V-3h-7M7-24V-3h7" fill="none" stroke="#fff3d8" stroke-width="7"/>
  <path d="M-15-56H15L19-22H-19Z" fill="#79c45f"/>
  <path d="M-12-52L15-26" stroke="#ffd35c" stroke-width="4"/>
  <path d="M-21-60C-30-108 30-108 21-60Z" fill="#e9b94f"/>
  <path d="M-15-82H15V-68C13-50-13-50-15-68Z" fill="#f3c39b"/>
  <path d="M-6-73h0M6-73h0M0-63v1" stroke-width="4.5"/>
}
