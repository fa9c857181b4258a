.caption {
  flex: 1;
  color: var(--dim);
  font-size: 0.95rem;
  line-height: 1.3;
}

p { margin: 0; }

.heading {
  margin-bottom: 0.15rem;
  color: var(--paper);
  font: 600 1.2rem/1.2 var(--font-heading);
}

.undone { text-decoration: line-through var(--spell); }
.costly { color: var(--precious); }
