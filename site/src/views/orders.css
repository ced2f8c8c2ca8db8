.sources { width: auto; margin-inline: 0.9rem; background: none; --row-background: var(--card) }
.sources :global(:is(th, td)) { background: none; white-space: normal }

/* The columns share the width that there is, so that none has to be scrolled to. */
.sources :global(table) { min-width: 0 }
.sources :global(th:first-child) { width: 18% }

.cell { margin-block: 0.4rem; overflow-wrap: anywhere }
.short { color: var(--missing); font-weight: 600 }
.alert { display: block; margin: 0.6rem 0.9rem 0; overflow-wrap: anywhere }

/* Here a piece of a list may be broken, but only if it's too long for a line of its own. */
.orders :global(.frames .piece) { display: inline-block; max-width: 100%; white-space: normal }
