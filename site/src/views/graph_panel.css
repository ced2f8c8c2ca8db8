.palette { display: flex; flex-wrap: wrap; align-items: center; flex: 1; min-width: 15rem }
.palette span { margin-inline: 0.75rem 0.25rem; font-size: 0.93rem }
.palette button { padding-inline: 0.5rem }
.palette button :global(svg) { color: var(--traced) }
