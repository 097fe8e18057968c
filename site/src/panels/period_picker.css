.picker {
  display: flex;
  flex-wrap: wrap;
  align-items: center;
  gap: 0.5rem 1.25rem;
  padding: 0.75rem 1rem 0;
}

.picker :global(#period) { width: auto; min-width: 10.5rem; }
