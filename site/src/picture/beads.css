.cord { fill: none; stroke: var(--bead); stroke-width: 1.6; stroke-opacity: 0.85; }
.bead { stroke: var(--ink); stroke-width: 0.12; }
