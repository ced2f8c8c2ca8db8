.toolbar {
  display: flex;
  flex-wrap: wrap;
  align-items: center;
  gap: 0.25rem 1rem;
  padding: 0.45rem 1rem;
  border-bottom: 1px solid var(--border);
  background: var(--card);
}

h1 { display: flex; align-items: center; gap: 0.55rem; margin: 0; font-size: 1.05rem }
h1 :global(svg) { color: var(--traced) }
.tools { display: flex; flex-wrap: wrap; align-items: center; gap: 0.15rem; margin-inline-start: auto }
.shot-name { margin: 0; padding-inline-start: 1rem; border-inline-start: 1px solid var(--border); color: var(--muted-foreground); overflow-wrap: anywhere }
.choice { display: grid; padding-block: 0.2rem; text-align: start }
.choice small { color: var(--muted-foreground) }

@media (max-width: 600px) {
  .shot-name { flex-basis: 100%; padding: 0; border: none }
  .tools { margin-inline-start: -0.6rem }
}
