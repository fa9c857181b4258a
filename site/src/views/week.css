nav {
  display: flex;
  gap: 0.2rem;
}

nav button {
  display: grid;
  flex: 1;
  justify-content: center;
  justify-items: center;
  gap: 0;
  min-width: max-content;
  padding: 0.3rem 0.2rem;
  border-radius: 8px;
  color: var(--dim);
  font-size: 0.85rem;
  font-weight: 600;
  line-height: 1.2;
}

nav .night { font-style: italic; }

nav small { font-size: 0.7rem; }
nav button:hover { background: var(--panel); }

nav button[aria-current="true"] {
  background: var(--edge);
  color: var(--paper);
}

.briefing { gap: 0.2rem; }

header {
  display: flex;
  align-items: center;
  margin: -0.35rem -0.5rem 0 0;
}

header button { padding-inline: 0.4rem; }

.room {
  flex: 1;
  color: var(--dim);
  font-size: 0.8rem;
}

@media (max-width: 34rem) {
  nav { flex-wrap: wrap; }
  nav button { flex-basis: 13%; min-width: 0; }

  /* The nights get a row of their own, with their stars beside their names. */
  nav .night {
    grid-auto-flow: column;
    flex-basis: 25%;
    min-width: max-content;
    align-items: center;
    gap: 0.25rem;
    min-height: 1.9rem;
  }
}
