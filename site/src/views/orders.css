.orders :global(td) { white-space: normal; }
.orders :global(:is(th, td):first-child) { padding-inline-start: 0.9rem }
.orders :global(:is(th, td):last-child) { padding-inline-end: 0.9rem }
.short { color: var(--missing); font-weight: 600 }
