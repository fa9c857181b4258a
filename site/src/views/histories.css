.histories { padding-top: 0.4rem; }

.histories :global([role="tablist"]) {
  gap: 0;
  margin: 0;
}

.histories :global([role="tab"]) {
  flex: 1;
  min-width: 0;
  height: 2.9rem;
  padding: 0.15rem;
  opacity: 0.6;
}

.histories :global([aria-selected="true"]) { opacity: 1; }

.histories :global([role="tabpanel"]) {
  margin: 0;
  padding: 0;
}

header {
  display: flex;
  align-items: center;
  justify-content: space-between;
  gap: 0.5rem;
  padding-bottom: 0.25rem;
}

h3 { font: 700 1.1rem var(--font-heading); }

.favorite {
  flex: none;
  border: 1px solid var(--edge);
  background: none;
  color: var(--paper);
}

.favorite[aria-pressed="true"] {
  border-color: var(--precious);
  color: var(--precious);
}

.favorite[aria-pressed="true"] :global(svg) { fill: currentColor; }
.locked { opacity: 0.55; }

#refusal { color: var(--precious); }
#refusal:not(:empty) { padding-bottom: 0.25rem; }

small {
  color: var(--dim);
  font: italic 400 1rem var(--font-heading);
}

ol {
  padding: 0;
  list-style: none;
}

li { margin: 0; }

.entry {
  display: flex;
  align-items: start;
  justify-content: start;
  gap: 0.5rem;
  width: 100%;
  padding: 0.2rem 0.3rem;
  border-radius: 6px;
  text-align: start;
}

.looked-at { background: var(--edge); }
del { color: var(--dim); }
