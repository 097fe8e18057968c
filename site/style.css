@import "stet/look";

@palette { color: #f6b85a }

/* It's always dusk on this street, so the page asks for the dark half of the palette. The light
   half is filled in only to go with the colors that the build works out. */
:root {
  --background: light-dark(#fff, #14132b);
  --card: light-dark(#fff, #1e1c3a);
  --popover: light-dark(#fff, #26234a);
  --muted: light-dark(#f5f5f5, #2a2750);
  --accent: light-dark(#eee, #2f2b57);
  --secondary: light-dark(#f5f5f5, #2a2750);
  --border: light-dark(#ddd, #37335f);
  --input: light-dark(#777, #827cb0);
  --foreground: light-dark(#111, #f7f0e6);
  --muted-foreground: light-dark(#555, #b9b3d6);
  --radius: 0.7rem;
  --font-heading: "Iowan Old Style", "Palatino Linotype", Palatino, Georgia, serif;
  --lamplight: #ffdf9e;
  --ink: #17142e;
}

/* An element that belongs to a neighbor has their --hue, and gets their colors from it. */
.tinted {
  --bead: oklch(0.8 0.15 var(--hue));
  --wall: oklch(0.39 0.055 var(--hue));
  --trim: oklch(0.48 0.06 var(--hue));
  --shade: oklch(0.3 0.045 var(--hue));
}

main {
  max-width: 96rem;
  margin-inline: auto;
  padding: 1rem clamp(0.75rem, 2vw, 2rem) 3rem;
}

.panel {
  display: flex;
  flex-direction: column;
  gap: 0.75rem;
  min-width: 0;
  padding: 1rem;
  border: 1px solid var(--border);
  border-radius: 1rem;
  background: var(--card);
}

h2 { font: 500 1.4rem / 1.2 var(--font-heading); letter-spacing: 0; }

/* Whatever the spotlight leaves out. */
.strand, .necklace { transition: opacity 0.3s; }
.dimmed { opacity: 0.16; }
