// The boots and the supper.
import ../condition { Condition }

pub view Boots(state: Condition) {
  match state.made {
    0 => {
      <path
        d="M-42 0q14-14 8-30q-2-12-10-26q18 4 28-4q16-14 32 0q10 8 28 4q-8 14-10 26q-6 16 8 30q-20-6-42 0q-22-6-42 0Z"
        fill="#b97a48"
      />
      <path d="M-18-34q10-10 16 0t-16 0M8-18q10-12 16-2t-16 2" fill="#8a5530" stroke="none"/>
    }
    1 => {
      for x in [-19, 19] {
        <path
          d="M{x} 0q-13 0-10-18q2-8-3-20q-3-26 13-26t13 26q-5 12-3 20q3 18-10 18Z"
          fill="#b97a48"
        />
        <path d="M{x - 9}-17h18"/>
      }
    }
    else => {
      <g transform="translate(-26 0)"><Boot is_laced={state.has_keepsake}/></g>
      <g transform="translate(18 0)"><Boot is_laced={state.has_keepsake}/></g>
    }
  }
}

view Boot(is_laced: Bool) {
  <path d="M-20-68H10V-32q6 8 18 9q12 3 10 17H-22Z" fill="#b97a48"/>
  <path d="M-23-7H39V0H-2V-3H-8V0H-23Z" fill="#553428"/>
  <rect x="-24" y="-74" width="38" height="12" rx="4" fill="#d9a566"/>
  <path d="M5-54h0M5-44h0M5-34h0" stroke-width="3.5"/>
  if is_laced {
    <path
      class="keepsake"
      d="M-3-32l13-8l-13-6l13-8c18-18 20 6 0 0c-18-16-22 4 0 0l10 14"
      fill="none"
      stroke="#ffd35c"
      stroke-width="3"
    />
  }
}

pub view Supper(state: Condition) {
  if state.made == 0 {
    <path d="M-4-52q0-12 8-16l6 5q-5 3-4 11Z" fill="#6c9a50"/>
    for rx in [42, 28, 11] { <ellipse cy="-28" rx={rx} ry="28" fill="#f08c35"/> }
  } else {
    <Cauldron is_simmering={state.made >= 2} has_dumplings={state.has_keepsake}/>
  }
}

view Cauldron(is_simmering: Bool, has_dumplings: Bool) {
  <path d="M-24-14l-6 12M24-14l6 12" stroke-width="7"/>
  <path d="M-36-56C-60-14-24-7 0-7S60-14 36-56Z" fill="#666a85"/>
  <path d="M-34-40q-3 10 3 17" fill="none" stroke="#a2a7c4" stroke-width="3"/>
  <ellipse cy="-56" rx="42" ry="11" fill="#8589a6"/>
  <ellipse cy="-56" rx="34" ry="6.5" fill="#f08c35"/>
  if is_simmering {
    <path
      class="flicker"
      d="M-18 0q-4-10 4-17q2 6 6 6q0-9 8-14q0 9 8 13q4-2 5-7q10 10 5 19Z"
      fill="#ffb43f"
      stroke="none"
    />
    <path
      class="rising"
      d="M-16-72q-7-8 0-15t0-14M14-72q-7-8 0-15t0-14"
      fill="none"
      stroke="#fff"
      stroke-width="3"
      opacity="0.5"
    />
  } else {
    <path d="M-22-55l3-13l12 3l-2 11ZM4-54l2-15l14 4l-3 11Z" fill="#ffb45f"/>
  }
  if has_dumplings {
    <g class="keepsake" fill="#fff3d8">
      for x in [-29, 9, -10] { <path d="M{x}-55q0-15 10-15t10 15q-10 4-20 0Z"/> }
    </g>
  }
}
