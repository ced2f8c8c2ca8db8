.position { flex: 1 }
header :global(label) { display: flex; flex-wrap: wrap; align-items: center; gap: 0.5rem; font-size: 1rem; font-weight: 600 }
header :global(input) { width: 5.75rem; min-height: 1.9rem; padding-block: 0; font-family: var(--mono) }
.screen { position: relative }
.flags { position: absolute; top: 0.5rem; left: 0.5rem; display: flex; gap: 0.35rem }
.flags span { padding: 0.05rem 0.5rem; border-radius: 4px; color: var(--well); font-size: 0.8rem; font-weight: 700 }
.held { background: var(--missing) }
.spoiled { background: var(--spoiled) }
h3 { margin: 0.7rem 0.9rem 0.2rem; color: var(--muted-foreground); font-size: 0.86rem; font-weight: 400 }

/* The list scrolls, so that playing the shot doesn't make the page jump. */
ul { flex: 1 0 5.5rem; height: 5.5rem; margin: 0; padding: 0 0.9rem 0.5rem; list-style: none; overflow-y: auto }
li { margin: 0 0 0.2rem; overflow-wrap: anywhere }
i { display: inline-block; width: 0.65em; height: 0.65em; margin-right: 0.5em; border-radius: 50% }
.needed { color: var(--traced) }
small { color: var(--missing) }
