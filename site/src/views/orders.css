.sources { width: auto; margin-inline: 0.9rem; background: none; --row-background: var(--card) }
.sources :global(:is(th, td)) { background: none; white-space: normal }
.cell { margin-block: 0.4rem }
.short { color: var(--missing); font-weight: 600 }
.alert { display: block; margin: 0.6rem 0.9rem 0; overflow-wrap: anywhere }
