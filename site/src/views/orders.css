.orders :global(td) { white-space: normal; vertical-align: top }
.short { color: var(--missing); font-weight: 600 }
