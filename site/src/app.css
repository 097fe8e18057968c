header {
  display: flex;
  flex-wrap: wrap;
  align-items: center;
  justify-content: space-between;
  gap: 0.75rem 2rem;
  margin-bottom: 1rem;
}

h1 { font-size: clamp(1.7rem, 3vw, 2.2rem); font-weight: 500; letter-spacing: -0.01em; }
h1 em { color: var(--primary); }
