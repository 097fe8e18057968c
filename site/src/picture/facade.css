.house { cursor: pointer; }
.house :is(rect, path, circle) { transition: fill 0.3s; }

.asleep {
  --wall: #27234a;
  --trim: #322d59;
  --shade: #1f1b3e;
  --lamplight: #3b3566;
}

.asleep .coat { fill: var(--ink); }
.house:hover .wall { fill: color-mix(in oklab, var(--wall), var(--trim)); }

.wall { fill: var(--wall); }
.roof, .door { fill: var(--shade); }
.trim { fill: var(--trim); }
.window { fill: var(--shade); stroke: var(--trim); stroke-opacity: 0.6; stroke-width: 1.5; }
.window.lit { fill: color-mix(in oklab, var(--lamplight) 30%, var(--wall)); }
.lamp { fill: var(--lamplight); }
.head, .ledge { fill: var(--ink); }
.coat { fill: oklch(0.62 0.16 var(--hue)); }
.rail { stroke: var(--ink); stroke-width: 3; stroke-linecap: round; }
.bars { stroke: var(--ink); stroke-width: 18; stroke-dasharray: 2 6.2; }

.name {
  fill: oklch(0.92 0.07 var(--hue));
  stroke: #221b45;
  stroke-width: 4;
  stroke-linejoin: round;
  stroke-opacity: 0.75;
  paint-order: stroke;
  font: 600 21px var(--font-heading);
  text-anchor: middle;
  dominant-baseline: central;
  pointer-events: none;
}
