.verdict { display: flex; flex-wrap: wrap; align-items: center; gap: 0.15rem 1rem; min-height: 2.25rem }
h2 { display: flex; align-items: center; gap: 0.5rem; margin: 0; font-size: 1.35rem }
p { margin: 0; color: var(--muted-foreground); overflow-wrap: anywhere }
.held-up { color: var(--foreground) }
.good { color: var(--ready) }
.short { color: var(--missing) }
.bad { color: var(--spoiled) }
