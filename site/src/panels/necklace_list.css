section { flex: 1; min-height: 0; }
header { display: flex; align-items: baseline; justify-content: space-between; }

/* The foot of the list fades, to show when there's more to scroll to. */
ol {
  mask-image: linear-gradient(to top, transparent, black 2.5rem);
  max-height: 30rem;
  margin: -0.25rem -0.75rem -0.75rem;
  padding: 0.25rem 0.25rem 2rem;
  overflow-y: auto;
  list-style: none;
}

button {
  display: grid;
  grid-template-columns: auto minmax(0, 1fr);
  align-items: center;
  gap: 0 0.7rem;
  width: 100%;
  padding: 0.45rem 0.5rem;
  border-radius: 0.6rem;
  text-align: start;
}

button:hover { background: var(--muted); }
button[aria-pressed="true"] { background: var(--accent); box-shadow: inset 0 0 0 1px var(--primary); }

.order {
  display: grid;
  grid-row: span 2;
  place-items: center;
  width: 2rem;
  height: 2rem;
  border: 1px dashed var(--input);
  border-radius: 50%;
  color: var(--muted-foreground);
  font: italic 1.05rem var(--font-heading);
  transition: background-color 0.4s, color 0.4s;
}

.up .order { border-color: transparent; background-color: var(--lamplight); color: var(--ink); }
.members { display: flex; flex-wrap: wrap; align-items: baseline; column-gap: 0.3em; }
small { color: var(--muted-foreground); }
