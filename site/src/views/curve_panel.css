header p { margin: 0 0 0 0.75rem; font-size: 0.86rem }
.chart { display: grid; grid-template: 9.5rem auto / auto minmax(0, 1fr); gap: 0.35rem 0.6rem; padding: 1rem 1.1rem 0.5rem 0.9rem }
.times, .across { display: flex; justify-content: space-between }
.times { flex-direction: column; margin-block: -0.5lh; text-align: end }
.across { grid-column: 2 }
.plot { position: relative; border: solid var(--input); border-width: 0 0 1px 1px; background: var(--well) }
.plot svg { position: absolute; inset: 0; width: 100%; height: 100% }
.plot svg[role="img"] { overflow: visible }
.shaded { fill: var(--traced); opacity: 0.13 }
.line, .keys { fill: none; stroke-linecap: round; stroke-linejoin: round; vector-effect: non-scaling-stroke }
.line { stroke: var(--traced); stroke-width: 2 }
.keys { stroke: var(--foreground); stroke-width: 7 }

@media (max-width: 600px) {
  header p { margin: 0 }
}
