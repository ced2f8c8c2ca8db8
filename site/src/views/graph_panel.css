.palette { display: flex; flex-wrap: wrap; align-items: center; flex: 1; min-width: 15rem }
.palette span { margin-inline: 0.75rem 0.25rem; font-size: 0.93rem }
.palette button { gap: 0.2rem; padding-inline: 0.45rem }
.palette button :global(svg) { color: var(--traced) }

/* Without their icons, the buttons stay in one row on a small laptop. */
@media (901px <= width < 1260px) {
  .palette button :global(svg) { display: none }
}

@media (max-width: 600px) {
  .palette { order: 1; flex-basis: 100% }
  .palette span { margin-inline-start: 0 }
}
