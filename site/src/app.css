header {
  display: flex;
  flex-wrap: wrap;
  align-items: center;
  justify-content: space-between;
  gap: 0.75rem 2rem;
  margin-bottom: 1rem;
}

h1 { font-size: clamp(1.7rem, 3vw, 2.2rem); font-weight: 500; letter-spacing: -0.01em; }
h1 em { color: var(--primary); }

.alert { margin-bottom: 1rem; }

.workbench { display: grid; grid-template-columns: minmax(0, 1fr); gap: 1rem; }
aside { display: flex; flex-direction: column; gap: 1rem; }

@media (width >= 1040px) {
  .workbench { grid-template-columns: minmax(0, 1fr) 21rem; }

  /* The picture alone sets the row's height. */
  aside { contain: size; }
}

.guide { align-self: start; color: var(--muted-foreground); }
.guide :is(h2, strong) { color: var(--foreground); }
