.shape {
  stroke: var(--ink);
  stroke-width: 2;
  stroke-linejoin: round;
}

.making { fill: var(--making); }
.flaw { fill: var(--flaw); }
.mischief { fill: var(--mischief); }
.accident { fill: var(--accident); }
.precious { fill: var(--precious); }

.mark {
  stroke-width: 3.5;
  stroke-linecap: round;
}

.crack {
  fill: none;
  stroke-width: 2.6;
}

.symbol {
  flex: none;
  width: 1.35em;
  height: 1.35em;
}
