.stars {
  display: flex;
  color: #6a5fa3;
}

.stars :global(svg) {
  display: block;
  width: 1em;
  height: 1em;
}

.earned { color: var(--precious); }
.earned :global(svg) { fill: currentColor; }
