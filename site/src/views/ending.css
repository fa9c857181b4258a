.homecoming {
  position: absolute;
  right: 1.5%;
  bottom: 1.5%;
  left: 56%;
  display: flex;
  flex-direction: row-reverse;
  align-items: end;
  pointer-events: none;
  animation: arrive 0.5s 0.5s backwards;
}

.homecoming svg {
  flex: none;
  width: 33%;
}

.speech {
  flex: 1;
  margin: 0 0 9% 1%;
  padding: 0.6em 0.8em;
  border-radius: 0.1em 1em 1em;
  background: var(--paper);
  box-shadow: 0 4px 18px #0008;
  color: var(--ink);
  font: italic 600 max(0.7rem, 2.1cqw) / 1.2 var(--font-heading);
}

@keyframes arrive {
  from { opacity: 0; translate: 0 1rem; }
}

.result {
  display: flex;
  flex: 1;
  flex-wrap: wrap;
  align-items: center;
  justify-content: center;
  gap: 0.5rem 1rem;
}

.score { font-size: 2.1rem; }
.words { flex: 1 1 11rem; }
.words :is(h2, p) { margin: 0; }

.words p {
  color: var(--dim);
  line-height: 1.3;
}
