.ghost {
  fill: none;
  stroke: var(--making);
  stroke-width: 1.5;
  stroke-dasharray: 3 3;
  opacity: 0.6;
}

.gem { transition: scale 0.45s, opacity 0.45s; }

.undone .gem {
  scale: 2.6;
  opacity: 0;
  pointer-events: none;
}

.charge {
  fill: none;
  stroke: var(--spell);
  pointer-events: none;
}
