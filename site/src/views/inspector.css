.kind { color: var(--traced) }
.fields { display: flex; flex: 1; flex-direction: column; gap: 0.5rem; padding: 0.7rem 0.9rem; overflow-y: auto }
p { margin: 0; font-size: 0.86rem }
.needed { margin-top: auto; padding-top: 0.5rem; border-top: 1px solid var(--border) }

.fields :global(label) { display: grid; grid-template-columns: 7.25rem minmax(0, 1fr); align-items: center; gap: 0.15rem 0.5rem }
.fields :global(label small) { grid-column: 1 / -1; text-align: end; font-size: 0.78rem; overflow-wrap: anywhere }
.fields :global(:is(input, select, textarea)) { grid-column: 2; width: 100%; min-width: 0 }
.fields :global(textarea) { grid-column: 1 / -1; min-height: 3.2rem; max-height: 7rem }
.files { display: flex; flex-direction: row; align-items: center; gap: 0.6rem; padding: 0.35rem; border: 1px dashed var(--input); border-radius: 8px }
