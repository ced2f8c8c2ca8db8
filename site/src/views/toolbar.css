.toolbar {
  display: flex;
  flex-wrap: wrap;
  align-items: center;
  gap: 0.25rem 1rem;
  padding: 0.45rem 1rem;
  border-bottom: 1px solid var(--border);
  background: var(--card);
}

h1 { display: flex; align-items: center; gap: 0.55rem; margin: 0; font-size: 1.05rem }
h1 :global(svg) { color: var(--traced) }
.tools { display: flex; flex-wrap: wrap; align-items: center; gap: 0.15rem; margin-inline-start: auto }
