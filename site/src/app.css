.page {
  /* The picture is as wide as it can be while the button below it stays in the window. */
  --stage-width: max(34rem, (100dvh - 10.5rem) * 1000 / 720);
  --side-width: 23rem;
  max-width: calc(var(--stage-width) + var(--side-width) + 3rem);
  margin-inline: auto;
  padding: 0 1rem 0.5rem;
  background: none;
  color: var(--paper);
}

header {
  display: flex;
  flex-wrap: wrap;
  align-items: center;
  gap: 0.25rem 0.75rem;
  min-height: 3.75rem;
}

h1 {
  flex: 1;
  margin: 0;
  color: var(--precious);
  font-size: 1.65rem;
  font-style: italic;
  white-space: nowrap;
}

header :global(nav) { flex: 9 1 0; max-width: 33rem; }

/* In two columns, the evenings stay on the title's line, if need be in place of the help's words. */
@media (min-width: 56.01rem) and (max-width: 62rem) {
  header .wide-only { display: none; }
}

main {
  display: grid;
  grid-template-columns: minmax(0, 1fr) var(--side-width);
  align-items: start;
  gap: 1rem;
}

.console {
  display: flex;
  align-items: center;
  gap: 0.75rem 1.25rem;
  min-height: 6rem;
}

/* These stay where they are, however long the caption beside them grows. */
#controls {
  display: grid;
  align-self: start;
  align-content: center;
  gap: 0.25rem;
  min-height: 6rem;
}

.clock {
  display: none;
  min-width: 16.25rem;
  font-size: 0.82rem;
}

aside {
  display: grid;
  grid-template-columns: minmax(0, 1fr);
  gap: 0.6rem;
}

.scene {
  position: relative;
  container-type: inline-size;
}

/* In one column, the lesson comes first, and the button is under the picture and near the thumb. */
@media (max-width: 56rem), (max-height: 32rem) {
  .page {
    max-width: calc(var(--stage-width) + 1rem);
    padding-inline: 0.5rem;
  }

  header {
    column-gap: 0;
    padding-block: 0.4rem;
  }

  h1 { font-size: clamp(1rem, 5.2vw, 1.65rem); }
  header :global(nav) { flex-basis: 100%; max-width: none; }

  main {
    grid-template-columns: minmax(0, 1fr);
    gap: 0.5rem;
  }

  aside { display: contents; }
  aside :global(.briefing) { order: -1; }

  /* The ledger may be below the screen, so during play its figures are above the button instead. */
  .clock { display: block; }
  .play:has(.clock) + aside :global(.figures) { display: none; }
}

@media (max-width: 34rem) {
  .scene { margin-inline: -0.5rem; }

  .console {
    --caption-align: start;
    flex-direction: column;
    align-items: stretch;
    min-height: 10rem;
    padding-top: 0.3rem;
  }

  #controls { align-self: stretch; min-height: 0; }
}

/* A phone on its side has no room under the picture, so the button goes beside it. */
@media (max-height: 32rem) and (orientation: landscape) {
  .page { max-width: 64rem; }

  /* The histories keep to the left, so that a line's forecast has the right to itself. */
  main {
    grid-template-columns: repeat(2, minmax(0, 1fr));
    grid-auto-flow: dense;
  }

  .play, aside :global(.briefing) { grid-column: span 2; }
  aside :global(.ledger) { grid-column: 2; }

  .play {
    display: grid;
    grid-template-columns: minmax(0, calc((100svh - 1rem) * 1000 / 720)) minmax(16.25rem, 1fr);
    align-items: start;
    gap: 0.5rem;
  }

  .console {
    --caption-align: start;
    flex-direction: column;
    align-items: stretch;
    gap: 0.5rem;
  }

  #controls { align-self: stretch; min-height: 0; }
}
