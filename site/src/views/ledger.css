.road {
  width: 100%;
  max-height: 3.5rem;
}

.walking { animation: stride 0.35s infinite alternate ease-in-out; }

@keyframes stride {
  from { rotate: -4deg; }
  to { rotate: 7deg; }
}

.figures {
  display: flex;
  justify-content: space-between;
  margin: 0;
  font-size: inherit;
  font-variant-numeric: tabular-nums;
}

.urgent { color: var(--accident); }

.tally {
  display: grid;
  grid-template-columns: 4.3rem 1fr;
  align-items: start;
}

h3 {
  display: flex;
  gap: 0.3rem;
  font: inherit;
  font-weight: 700;
}

ul {
  display: flex;
  flex-wrap: wrap;
  gap: 0.2rem;
  padding: 0;
  list-style: none;
}

li {
  margin: 0;
  padding: 0.05rem 0.45rem;
  border-radius: 1rem;
  background: color-mix(in srgb, currentColor 14%, transparent);
  font-size: 0.8rem;
}

#accidents { color: #ffa3b0; }
#hearts { color: var(--precious); }
#accidents li:has(del) { color: var(--spell); }
#hearts li:has(del) { background: #b02a44; color: #fff; }
