.shape {
  stroke: var(--ink);
  stroke-width: 2;
  stroke-linejoin: round;
}

.making { fill: var(--making); }
.mischief { fill: var(--mischief); }
.accident { fill: var(--accident); }
.precious { fill: var(--precious); }

.mark {
  stroke-width: 3.5;
  stroke-linecap: round;
}

.symbol {
  flex: none;
  width: 1.35em;
  height: 1.35em;
}
