.cord { fill: none; stroke: var(--bead); stroke-width: 1.6; stroke-opacity: 0.85; }
.bead { stroke: var(--ink); stroke-width: 0.12; }

/* A click goes through a string to the house behind it. */
:global(.strings) .strand, .trail { pointer-events: none; }

.trail {
  fill: none;
  stroke: var(--bead);
  stroke-width: 3.5;
  stroke-dasharray: 10 8;
}

@media (prefers-reduced-motion: no-preference) {
  .trail { animation: flow 0.7s linear infinite; }
}

@keyframes flow {
  to { stroke-dashoffset: -18; }
}
