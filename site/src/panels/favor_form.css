form { display: grid; gap: 0.75rem; }
.pair { display: grid; grid-template-columns: 1fr 1fr; align-items: end; gap: 0.75rem; }
.pair :global(input) { width: 100%; min-width: 0; }
.field { display: grid; gap: 0.375rem; }
