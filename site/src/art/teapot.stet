// The teapot, from clay to pieces.
import ../condition { Condition }

// Between them, these outlines cover the whole pot.
const shards: List<Text> = [
  "M-70-90H-14L-22-52L-8-38L-20-20L-12 4H-70Z",
  "M-14-90H24L16-56L22-40L4-30L-8-38L-22-52Z",
  "M24-90H70V4H20L26-18L22-40L16-56Z",
  "M-8-38L4-30L22-40L26-18L20 4H-12L-20-20Z",
]

// Draw this once in the page, however many teapots it shows.
pub view ShardOutlines() {
  for at, outline in shards key at { <clipPath id="shard-{at}"><path d={outline}/></clipPath> }
}

pub view Teapot(state: Condition) {
  match state.made {
    0 => {
      <path d="M-34 0q-6-22 12-28q6-16 24-10q20-2 22 16q16 6 10 22Z" fill="#b9744c"/>
      <path d="M-12-20q6-6 12-2M8-12q6-4 11 0" fill="none"/>
    }
    1 => <g fill="#cf9366"><Pot/></g>
    else => {
      <g class.smashed={state.harm is not none}>
        for at in 0..shards.size {
          <g class="shard shard-{at}" clip-path="url(#shard-{at})"><GlazedPot/></g>
        }
        <g class="whole"><GlazedPot/></g>
      </g>
    }
  }
  if state.has_keepsake { <Dormouse/> }
}

view Pot() {
  <path d="M26-50q32-8 28 18q-2 16-26 18v-9q16 0 17-11q1-11-16-7Z"/>
  <path d="M-28-12q-20-4-22-24q-1-9-8-16h11q6 4 8 13q2 4 10 2Z"/>
  <circle cy="-73" r="6"/>
  <path d="M-20-57q20-24 40 0Z"/>
  <path d="M-20 0C-44-14-40-48-20-57H20C40-48 44-14 20 0Z"/>
}

view GlazedPot() {
  <g fill="#6fb1f2"><Pot/></g>
  <g fill="#fff" stroke="none">
    for petal in 0..6 {
      <ellipse cy="-37" rx="4" ry="6.5" transform="rotate({petal * 60} 0 -28)"/>
    }
    <circle cy="-28" r="4.5" fill="#ffd35c"/>
  </g>
  <path d="M-21-50H21M-21-7H21" stroke="#fff" stroke-width="3" stroke-dasharray="0 7"/>
  <path d="M-28-26q-1-9 3-16" fill="none" stroke="#d5ebff" stroke-width="3"/>
}

view Dormouse() {
  <g class="keepsake" transform="translate(-46 0)">
    <ellipse cy="-14" rx="14" ry="11" fill="#e0a860"/>
    <circle cx="1" cy="-25" r="5" fill="#f3c39b"/>
    <path d="M4-16q3 3 6 0M14-13h1M-13-10q-9-4-5-13" fill="none"/>
    <path d="M-20-7H20Q16 0 8 0H-8Q-16 0-20-7Z" fill="#d5ebff"/>
  </g>
}
