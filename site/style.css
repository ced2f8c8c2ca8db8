@import "stet/look";

@palette { color: #4cb8f5; gray: cool }

/* A frame's state has the same color wherever it's drawn. */
:root {
  --font-size: 14px;
  --ready: #4ecb9b;
  --missing: #ffb440;
  --spoiled: #ff6188;
  --spare: #3a4352;
  --traced: #7fd4ff;
  --well: #0d1015;
  --mono: ui-monospace, "SF Mono", "Cascadia Mono", Menlo, Consolas, "DejaVu Sans Mono", monospace;
}

body { background: var(--well) }

main {
  display: grid;
  grid-template-columns: minmax(0, 1fr) 21rem;
  gap: 0.75rem;
  max-width: 120rem;
  margin: 0 auto;
  padding: 0.75rem 1rem 2rem;
}

.storage-problem, .verdict, .curve, .orders { grid-column: 1 / -1 }

.panel {
  display: flex;
  flex-direction: column;
  min-width: 0;
  border: 1px solid var(--border);
  border-radius: 10px;
  background: var(--card);
  overflow: hidden;
}

.panel > header {
  display: flex;
  flex-wrap: wrap;
  align-items: center;
  gap: 0.25rem 0.5rem;
  min-height: 2.9rem;
  padding: 0.35rem 0.6rem 0.35rem 0.9rem;
  border-bottom: 1px solid var(--border);
}

.panel > header h2 { margin: 0; font-size: 1rem }
.panel > header .end { margin-inline-start: auto }

/* The board keeps its size, whichever box is chosen. */
@media (min-width: 901px) {
  .graph, .inspector { height: 26rem }
}

/* A reason appears as its field is left. If it took up room, it would move what's being clicked. */
:is(.viewer, .damage-note) label { position: relative }

:is(.viewer, .damage-note) label small.danger {
  position: absolute;
  z-index: 2;
  left: 0;
  width: max-content;
  max-width: 18rem;
  padding: 0.2rem 0.5rem;
  border: 1px solid var(--border);
  border-radius: 6px;
  background: var(--card);
  font-size: 0.86rem;
  font-weight: 400;
  pointer-events: none;
}

.viewer label small.danger { top: calc(100% + 0.25rem) }
.damage-note label small.danger { bottom: calc(100% + 0.25rem) }

/* The order's buttons are at the bottom right. */
@media (min-width: 601px) {
  .toasts { --toasts-inset: auto auto 1rem 1rem }
}

/* A toast can appear over a button in the middle of a tap. */
.toast, :has(> .toast) { pointer-events: none }
.toast button { pointer-events: auto }

/* A toast may quote a long path. */
.toast { overflow-wrap: anywhere }

.frames { font-family: var(--mono); font-size: 0.93em }
.frames .piece { white-space: nowrap }

@media (max-width: 900px) {
  main { grid-template-columns: minmax(0, 1fr); padding-inline: 0.5rem }
}
