.stage {
  display: block;
  width: 100%;
  border-radius: 14px;
  user-select: none;
}

.shelf { cursor: pointer; }
.shelf > circle { pointer-events: none; }

.plank, .plaque {
  stroke: var(--ink);
  stroke-width: 2;
}

.plank { fill: #a8703f; }
.plaque { fill: #553428; }

text {
  fill: var(--paper);
  font: 600 17px var(--font-heading);
  text-anchor: middle;
}

.halo {
  opacity: 0;
  transition: opacity 0.12s;
}

.targeted .halo { opacity: 1; }
.targeted .plaque { fill: var(--spell); }
.targeted text { fill: var(--ink); }

.notice text {
  font-size: 25px;
  font-style: italic;
  stroke: var(--ink);
  stroke-width: 7;
  stroke-linejoin: round;
  paint-order: stroke;
  opacity: 0;
  pointer-events: none;
  animation: float 2s ease-out;
}

.notice .mended { fill: var(--spell); }
.notice .lost { fill: var(--precious); }

@keyframes float {
  8%, 75% { opacity: 1; }
  100% { translate: 0 -48px; }
}

@media (max-width: 34rem) {
  .stage { border-radius: 0; }
  .plaque { scale: 1.28 1.04; }
  text { font-size: 23px; }
  .shelf text { translate: 0 4px; }
}
