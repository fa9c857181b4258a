.help {
  width: min(35rem, 100vw - 1.5rem);
  max-width: none;
  border: 1px solid var(--edge);
  background: var(--panel);
  color: var(--paper);
}

h2 { outline: none; }
p { color: inherit; }

ul {
  padding: 0;
  list-style: none;
}

li {
  display: flex;
  gap: 0.6rem;
}
