.pose { transition: transform 0.6s cubic-bezier(0.4, 0, 0.3, 1.5), filter 0.6s; }

[data-harm="toppled"] .pose { transform: translate(-30px, -39px) rotate(74deg) scale(0.92); }
[data-harm="sooty"] .pose { filter: brightness(0.62) saturate(0.35); }
[data-harm="singed"] .pose { filter: brightness(0.8) sepia(0.4); }

.appearing { animation: appear 0.45s cubic-bezier(0.3, 1.6, 0.5, 1); }
.restless { animation: fidget 2.2s infinite; }
.figure :global(.rising) { animation: rise 2s linear infinite; }
.dripping { animation: rise 1s linear infinite reverse; }

.figure :global(.flicker) {
  transform-box: fill-box;
  transform-origin: bottom;
  animation: flicker 0.35s infinite alternate;
}

@keyframes appear {
  from { scale: 0.3; }
}

@keyframes fidget {
  0%, 30% { rotate: 0deg; }
  6%, 18% { rotate: -3deg; }
  12%, 24% { rotate: 3deg; }
}

@keyframes rise {
  0% { translate: 0 8px; opacity: 0.3; }
  30%, 70% { opacity: 0.9; }
  100% { translate: 0 -8px; opacity: 0.1; }
}

@keyframes flicker {
  to { scale: 0.92 1.12; }
}

.portrait {
  width: 100%;
  height: 100%;
}
