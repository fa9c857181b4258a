.page {
  /* The picture is as wide as it can be while the button below it stays in the window. */
  --stage-width: max(34rem, (100dvh - 10.5rem) * 1000 / 720);
  --side-width: 23rem;
  max-width: calc(var(--stage-width) + var(--side-width) + 3rem);
  margin-inline: auto;
  padding: 0 1rem 0.5rem;
  background: none;
  color: var(--paper);
}

header {
  display: flex;
  flex-wrap: wrap;
  align-items: center;
  gap: 0.25rem 0.75rem;
  min-height: 3.75rem;
}

h1 {
  flex: 1;
  margin: 0;
  color: var(--precious);
  font-size: 1.65rem;
  font-style: italic;
  white-space: nowrap;
}

main {
  display: grid;
  grid-template-columns: minmax(0, 1fr) var(--side-width);
  align-items: start;
  gap: 1rem;
}

.console {
  display: flex;
  align-items: center;
  gap: 0.75rem 1.25rem;
  min-height: 6rem;
}

aside {
  display: grid;
  grid-template-columns: minmax(0, 1fr);
  gap: 0.6rem;
}

.scene {
  position: relative;
  container-type: inline-size;
}
