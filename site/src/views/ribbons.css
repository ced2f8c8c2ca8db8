svg { position: absolute; inset: 0; z-index: 1; width: 100%; height: 100%; pointer-events: none }
path { fill-opacity: 0.3; stroke-opacity: 0.8; stroke-width: 1; vector-effect: non-scaling-stroke }
.spoils { fill: var(--spoiled); stroke: var(--spoiled) }
.traces { fill: var(--traced); stroke: var(--traced) }
