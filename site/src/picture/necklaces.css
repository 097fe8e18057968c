text {
  font-family: var(--font-heading);
  text-anchor: middle;
  dominant-baseline: central;
  text-rendering: geometricPrecision;
}

.necklace { cursor: pointer; }
.glow, .outline, .numeral { transition: fill-opacity 0.8s, stroke-opacity 0.4s; }
.glow { fill-opacity: 0; pointer-events: none; }
.numeral { fill: var(--lamplight); fill-opacity: 0.45; font-size: 44px; font-style: italic; }

.outline {
  fill: transparent;
  stroke: var(--lamplight);
  stroke-opacity: 0.45;
  stroke-width: 2.2;
  stroke-dasharray: 0.45 0.55;
}

.lifted .glow, .lifted .numeral { fill-opacity: 0.9; }
.lifted .outline { stroke-opacity: 0; }

.charm circle { fill: var(--ink); stroke: var(--bead); stroke-width: 2.5; }
.charm text { fill: var(--bead); font-size: 19px; font-weight: 700; }
.charm .tight { font-size: 15px; }
