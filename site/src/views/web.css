.lane {
  fill: none;
  stroke: #b9b0ff1f;
  stroke-width: 38;
  stroke-linecap: round;
}

.dyed {
  color: var(--making);
  stroke-width: 1.6;
  opacity: 0.5;
  pointer-events: none;
}

.dyed:is(.trouble, .golden) {
  stroke-width: 2.6;
  opacity: 1;
}

.dyed.trouble { color: var(--accident); }
.dyed.golden { color: var(--precious); }

.line {
  fill: none;
  stroke: currentColor;
  stroke-dasharray: 1 2;
}

.arrow { fill: currentColor; }
.casing { fill: none; }

/* A dark edge on each side of a thread breaks the ones that it passes over. */
:is(.trouble, .golden):not(.cut) .casing {
  stroke: var(--night);
  stroke-width: 7.5;
}

:is(.trouble, .golden).doomed .casing { stroke-width: 9.5; }

:is(.trouble, .golden) .arrow {
  stroke: var(--night);
  stroke-width: 2;
  stroke-linejoin: round;
  paint-order: stroke;
}

/* Each piece of a thread burns away like a fuse, from its cause to its effect. */
.cut .line {
  stroke: var(--spell);
  stroke-width: 4;
  stroke-dashoffset: -1.01;
  transition: stroke-dashoffset 0.7s ease-in;
}

.ghost {
  fill: none;
  stroke: var(--making);
  stroke-width: 1.5;
  stroke-dasharray: 3 3;
  opacity: 0.6;
}

.gem { transition: scale 0.45s, opacity 0.45s; }

.undone .gem {
  scale: 2.6;
  opacity: 0;
  pointer-events: none;
}

.charge {
  fill: none;
  stroke: var(--spell);
  pointer-events: none;
}

.reach {
  fill: transparent;
  cursor: help;
}

.doomed .reach { fill: #7df3e166; }
.doomed.has-heart .reach { fill: #ff5d73b3; }

.dyed.doomed {
  stroke-width: 4.5;
  opacity: 1;
}

/* While a forecast is showing, all that it leaves alone steps back. */
.forecasting .bead:not(.doomed) { opacity: 0.4; }
.forecasting .dyed:not(.doomed) { opacity: 0.15; }
