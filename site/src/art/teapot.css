/* The pieces fly back together, and then the whole pot covers their seams. */
.shard { transition: transform 0.7s cubic-bezier(0.6, -0.5, 0.4, 1); }
.whole { transition: opacity 0.2s 0.7s; }

.smashed .shard { filter: drop-shadow(0 0 1px var(--ink)); }
.smashed .whole { opacity: 0; transition: none; }
.smashed .shard-0 { transform: translate(-8px, -12px) rotate(-32deg); }
.smashed .shard-1 { transform: translate(-13px, -8px) rotate(22deg); }
.smashed .shard-2 { transform: translate(6px, -13px) rotate(36deg); }
.smashed .shard-3 { transform: translate(0, 1px) rotate(-5deg); }
