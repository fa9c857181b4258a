// The apprentice, the wand that won't keep still, and its beam.
import ../game
import ../layout

live swing = layout.angle_at(game.current.wand.position(), game.room.things.size)

// The wand stands to attention when the wizard comes in.
live degrees = if game.phase == :over { 0.0 } else { @swing }

pub view Beam() {
  live length = layout.reach(@degrees) + 50.0

  <defs>
    <linearGradient id="beam" x1="0" y1="1" x2="0" y2="0">
      <stop offset="0" stop-color="#d8fff8" stop-opacity="0.9"/>
      <stop offset="0.8" stop-color="#7df3e1" stop-opacity="0.4"/>
      <stop offset="1" stop-color="#7df3e1" stop-opacity="0"/>
    </linearGradient>
  </defs>
  <g
    class="beam"
    class.held={game.is_held}
    transform="translate({layout.hand.text()}) rotate({@degrees.to_fixed(2)})"
  >
    <path d="M-3-78L-34 {-@length}H34L3-78Z" fill="url(#beam)" opacity="0.45"/>
    <path d="M-2-78L-6 {-@length}H6L2-78Z" fill="url(#beam)"/>
    <path class="motes" d="M0-78L-17 {70.0 - @length}M0-96L17 {70.0 - @length}"/>
  </g>
}

pub view Apprentice() {
  <g class="inked" transform="translate({layout.hand.text()})">
    <path d="M-30 118q-14 0-12-7t30-4v11ZM30 118q14 0 12-7t-30-4v11Z" fill="#6b4028"/>
    <path d="M-20 66H20L34 110Q0 118-34 110Z" fill="#3f8f8a"/>
    <Face/>
    <path
      d="M-18 84Q-78 44-12-4l7 11Q-52 44-14 68ZM18 84Q78 44 12-4L5 7Q52 44 14 68Z"
      fill="#3f8f8a"
    />
    <path d="M-17 68q17 8 34 0v8q-6 3-10 3l3 17H0l-1-16q-9 0-16-4Z" fill="#e9a93f"/>
    <g transform="rotate({@degrees.to_fixed(2)})">
      <path d="M-4 10L-2.5-74h5L4 10Z" fill="#d9a566"/>
      <circle
        cy="-78"
        r={if game.is_held { 34 } else { 20 }}
        fill="url(#spell-light)"
        stroke="none"
      />
      <path d="M0-91q2 11 12 13q-10 2-12 13q-2-11-12-13q10-2 12-13" fill="#fff" stroke="none"/>
    </g>
    <circle cx="-5" cy="1" r="7.5" fill="#f3c39b"/>
    <circle cx="5" cy="-1" r="7.5" fill="#f3c39b"/>
  </g>
}

// The eyes follow the wand.
view Face() {
  live glance = 3.0 * @degrees.to_radians().sin()

  <circle cy="47" r="24" fill="#f3c39b"/>
  <path d="M-25 47q-5-30 25-28q30-2 25 28l-7-14l-7 3l-6-7l-8 6l-8-5l-8 6Z" fill="#b5522e"/>
  <g stroke="none">
    <circle cx="-9" cy="47" r="6" fill="#fff"/>
    <circle cx="9" cy="47" r="6" fill="#fff"/>
    <circle cx={@glance - 9.0} cy="45" r="3" fill="#241733"/>
    <circle cx={@glance + 9.0} cy="45" r="3" fill="#241733"/>
  </g>
  if game.is_held {
    <ellipse cy="61" rx="4" ry="4.5" fill="#7c3350"/>
  } else if game.timeline.is_mended() {
    <path d="M-8 58q8 9 16 0" fill="none"/>
  } else {
    <path d="M-7 62q3-4 7-1t7-1" fill="none"/>
  }
}
