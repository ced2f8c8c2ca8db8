.kind { color: var(--traced) }

.fields {
  display: grid;
  grid-template-columns: 1fr 1fr;
  align-content: start;
  align-items: start;
  gap: 0.6rem 0.75rem;
  padding: 0.75rem 0.9rem;
  overflow-y: auto;
}

p { grid-column: 1 / -1; margin: 0; font-size: 0.93rem }
.fields :global(label) { min-width: 0; gap: 0.2rem }
.fields :global(label:is(:has(textarea), :first-of-type)) { grid-column: 1 / -1 }
.fields :global(:is(input, select, textarea)) { width: 100%; min-width: 0 }
.fields :global(textarea) { min-height: 3.4rem; max-height: 8rem }
.needed { padding-top: 0.6rem; border-top: 1px solid var(--border) }
