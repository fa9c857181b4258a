.forecast { z-index: 1; }

.at-caption {
  position: absolute;
  inset: 0 0 auto;
  display: grid;
  align-content: inherit;
  min-height: 100%;
  background: var(--night);
  box-shadow: 0 0.4rem 0.3rem var(--night);
}

.at-top, .at-bottom {
  position: fixed;
  inset-inline: 0.25rem;
  max-width: 48rem;
  margin-inline: auto;
  padding: 0.35rem 0.6rem;
  border: 1px solid var(--making);
  border-radius: 10px;
  background: var(--night);
  box-shadow: 0 2px 14px #000;
  font-size: 0.9rem;
  --heading-size: 1rem;
}

.at-top { top: 0.25rem; }
.at-bottom { bottom: 0.25rem; }

/* On a sideways phone, a history may fill the left half of the screen from top to bottom. */
@media (max-height: 32rem) and (orientation: landscape) {
  .of-line:not(.at-caption) { left: 50%; }
}
