.theater {
  overflow: hidden;
  border: 1px solid var(--border);
  border-radius: 1rem;
  background: var(--card);
}

.theater :global(#picture) { display: block; width: 100%; user-select: none; }
.theater :global(.zoomable-frame) { border: 0; border-radius: 0; }

.controls {
  display: flex;
  flex-wrap: wrap;
  align-items: center;
  gap: 0.75rem 1.25rem;
  padding: 0.75rem 1rem;
}

.controls button { min-width: 10.5rem; }
.steps { display: flex; flex: 1 1 8rem; align-items: center; gap: 0.75rem; }
.steps input { flex: 1; width: 0; max-width: 13rem; }
.count { color: var(--muted-foreground); font-variant-numeric: tabular-nums; white-space: nowrap; }

.caption, .key { margin: 0; padding-inline: 1rem; text-align: center; text-wrap: balance; }
.caption { padding-top: 0.8rem; color: var(--lamplight); font: italic 1.2rem / 1.35 var(--font-heading); }
.key { padding-block: 0.2rem 0.8rem; color: var(--muted-foreground); font-size: 0.82rem; }

@media (width < 640px) {
  /* These would cover a house, and a phone can pinch or double-tap instead. */
  .theater :global(.zoomable button) { display: none; }

  /* The caption changes with each necklace, and shouldn't push the page up and down. */
  .caption { box-sizing: content-box; min-height: 3lh; align-content: center; font-size: 1.05rem; }
}
