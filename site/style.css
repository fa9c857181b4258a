@import "stet/look";

@palette { color: #8f7bf0 }

:root {
  --font-heading: "Iowan Old Style", "Palatino Linotype", Palatino, Georgia, serif;
  --night: #15112a;
  --panel: #221c40;
  --edge: #40366e;
  --ink: #241733;
  --paper: #f6edda;
  --dim: #b9b0dc;
  --spell: #7df3e1;
  --making: #a9a2dd;
  --flaw: #f58bff;
  --mischief: #ff9f7a;
  --accident: #ff5d73;
  --precious: #ffd35c;
}

html, body {
  background: var(--night);
  color: var(--paper);
}

html {
  scroll-padding-block: 0.5rem;

  /* A bead that opens a long history mustn't bring in a scroll bar, which would move the bead. */
  overflow-y: scroll;
}

.panel {
  display: grid;
  gap: 0.5rem;
  padding: 0.8rem 1rem;
  border: 1px solid var(--edge);
  border-radius: 14px;
  background: var(--panel);
  font-size: 0.9rem;
  line-height: 1.35;
}

.panel :is(h2, h3, p, ol, ul) { margin: 0; }

h2 { font: 700 1.4rem/1.2 var(--font-heading); }

/* The outline that all the drawings share. */
.inked {
  stroke: var(--ink);
  stroke-width: 2.2;
  stroke-linejoin: round;
  stroke-linecap: round;
}

@media (prefers-reduced-motion: reduce) {
  * {
    animation: none !important;
    transition: none !important;
  }
}
