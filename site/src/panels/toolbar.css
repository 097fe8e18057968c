/* On a phone the buttons give up their icons, to stay on one row. */
@media (width < 640px) {
  .toolbar { flex: 1; justify-content: space-between; gap: 0.25rem; }
  .toolbar :global(button:not(.icon) svg) { display: none; }
}
