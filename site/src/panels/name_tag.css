.name-tag { display: inline-flex; align-items: center; gap: 0.35em; white-space: nowrap; }

.name-tag::before {
  content: "";
  flex: none;
  width: 0.7em;
  height: 0.7em;
  border-radius: 50%;
  background: radial-gradient(circle at 35% 35%, white, var(--bead) 55%);
}
