.caption {
  position: relative;
  display: grid;
  flex: 1;
  align-self: stretch;
  align-content: var(--caption-align, center);
  color: var(--dim);
  font-size: 0.95rem;
  line-height: 1.3;
}

/* A forecast lies over the report and takes up no room, so that choosing one moves nothing. */
.covered { visibility: hidden; }

p { margin: 0; }

.heading {
  margin-bottom: 0.15rem;
  color: var(--paper);
  font: 600 var(--heading-size, 1.2rem) / 1.2 var(--font-heading);
}

.undone { text-decoration: line-through var(--spell); }
.costly { color: var(--precious); }
