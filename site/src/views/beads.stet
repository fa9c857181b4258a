// Events, drawn as beads. Each sort has a shape of its own, as well as a color.
import ../sorts { Sort }

// Threads keep clear of these by their sort's `radius`.
pub view Shape(sort: Sort) {
  <g class="shape {sort.name}">
    match sort {
      :making => <circle r="9"/>
      :flaw => {
        <rect x="-11" y="-11" width="22" height="22" rx="2"/>
        <path class="crack" d="M3-11L-3-3L4 2L-2 11"/>
      }
      :mischief => <path d="M0-14L13 0L0 14L-13 0Z"/>
      :accident => {
        <path d="M0-18l5 7l8-2l-2 8l7 5l-7 5l2 8l-8-2l-5 7l-5-7l-8 2l2-8l-7-5l7-5l-2-8l8 2Z"/>
        <path class="mark" d="M0-6V1M0 6.5h0"/>
      }
      :precious => <path d="M0 15C-26-2-11-21 0-8C11-21 26-2 0 15Z"/>
    }
  </g>
}

// A bead in a line of text.
pub view Symbol(sort: Sort) {
  <svg class="symbol" viewBox="-19 -19 38 38" role="img" aria-label={sort.name}>
    <Shape sort={sort}/>
  </svg>
}
