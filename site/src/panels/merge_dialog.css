.field { display: grid; gap: 0.375rem; }

/* This reaches the refusal too, which the frame draws. */
.merge :global(p) { margin: 0; }
