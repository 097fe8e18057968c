/* The headings are far wider than their figures, and would push the last columns out of sight. */
.figures :global(th), .figures :global(th :not(svg, svg *)) { height: auto; white-space: normal; }
.figures :global(th) { padding-block: 0.4rem; vertical-align: bottom; }
