.beam {
  opacity: 0.38;
  pointer-events: none;
  transition: opacity 0.12s;
}

.beam.held { opacity: 1; }

/* The past streams back down the beam, into the wand. */
.held .motes {
  stroke: #fff;
  stroke-width: 4;
  stroke-linecap: round;
  stroke-dasharray: 0 36;
  animation: stream 0.2s linear infinite;
}

@keyframes stream {
  to { stroke-dashoffset: 36; }
}
