@import "stet/look";

@palette { color: #f6b85a }

/* It's always dusk on this street, so the page has no light mode. */
:root {
  --background: #14132b;
  --card: #1e1c3a;
  --popover: #26234a;
  --muted: #2a2750;
  --accent: #322e5c;
  --secondary: #2a2750;
  --border: #37335f;
  --input: #827cb0;
  --sidebar: #1e1c3a;
  --foreground: #f7f0e6;
  --muted-foreground: #b9b3d6;
  --primary: #f6b85a;
  --primary-text: #f6b85a;
  --primary-foreground: #24160a;
  --radius: 0.7rem;
  --font-heading: "Iowan Old Style", "Palatino Linotype", Palatino, Georgia, serif;
  --lamplight: #ffdf9e;
  --ink: #17142e;
}

/* An element that belongs to a neighbor has their --hue, and gets their colors from it. */
.tinted {
  --bead: oklch(0.8 0.15 var(--hue));
  --wall: oklch(0.39 0.055 var(--hue));
  --trim: oklch(0.48 0.06 var(--hue));
  --shade: oklch(0.3 0.045 var(--hue));
}

main {
  max-width: 96rem;
  margin-inline: auto;
  padding: 1rem clamp(0.75rem, 2vw, 2rem) 3rem;
}

.panel {
  --background: var(--card);
  display: flex;
  flex-direction: column;
  gap: 0.75rem;
  min-width: 0;
  padding: 1rem;
  border: 1px solid var(--border);
  border-radius: 1rem;
  background: var(--card);
}

h2 { font: 500 1.4rem / 1.2 var(--font-heading); letter-spacing: 0; }

/* Whatever the spotlight leaves out. */
.strand, .necklace { transition: opacity 0.3s; }
.dimmed { opacity: 0.16; }
