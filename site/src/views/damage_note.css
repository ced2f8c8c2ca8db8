.damage-note {
  display: flex;
  flex-wrap: wrap;
  align-items: center;
  gap: 0.4rem 0.75rem;
  min-height: 3.6rem;
  padding: 0.5rem 0.6rem 0.5rem 0.9rem;
  border-top: 1px solid var(--border);
}

.damage-note :global(label) { display: flex; flex-wrap: wrap; align-items: center; gap: 0.5rem }
.damage-note :global(input) { width: 7.5rem; font-family: var(--mono) }
.words { flex: 1 1 16rem; line-height: 1.35 }
p { max-height: 7rem; margin: 0; overflow-y: auto }
strong { color: var(--spoiled) }
.harmless { color: var(--ready) }
