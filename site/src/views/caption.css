.caption {
  position: relative;
  display: grid;
  flex: 1;
  align-self: stretch;
  align-content: var(--caption-align, center);
  color: var(--dim);
  font-size: 0.95rem;
  line-height: 1.3;
}

/* A forecast lies over the report and takes up no room, so that choosing one moves nothing. */
.covered { visibility: hidden; }

.forecast {
  position: absolute;
  z-index: 1;
  inset: 0 0 auto;
  display: grid;
  align-content: inherit;
  min-height: 100%;
  background: var(--night);
  box-shadow: 0 0.4rem 0.3rem var(--night);
}

p { margin: 0; }

.heading {
  margin-bottom: 0.15rem;
  color: var(--paper);
  font: 600 1.2rem/1.2 var(--font-heading);
}

.undone { text-decoration: line-through var(--spell); }
.costly { color: var(--precious); }
