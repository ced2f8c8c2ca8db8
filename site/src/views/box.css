.body { fill: #232a36; stroke: #3c4658; stroke-width: 1.25 }
.box { cursor: pointer; outline: none }
.box:hover .body { stroke: #7f8da3 }
.box[aria-pressed="true"] .body { fill: #26344a; stroke: var(--traced); stroke-width: 2 }
.box:focus-visible .body { stroke: white; stroke-width: 3 }
.idle { opacity: 0.55 }
.kind { color: var(--traced) }
.name { fill: var(--foreground); font-size: 13.5px; font-weight: 600 }
.summary { fill: var(--muted-foreground); font-size: 12px }
.demand { fill: var(--foreground); font: 11px var(--mono) }
.track { fill: var(--well) }
.needed { fill: var(--ready) }
.missing { fill: var(--missing) }
.spoiled { fill: var(--spoiled) }
