.board {
  position: relative;
  flex: 1;
  min-height: 17rem;
  background: radial-gradient(#ffffff14 1px, transparent 1.2px) 0 0 / 20px 20px, var(--well);
}

.board > svg { position: absolute; inset: 0; width: 100%; height: 100%; cursor: grab; touch-action: none; user-select: none }
.wire { fill: none; stroke: #7f8da3; stroke-width: 2 }
.held { fill: none; stroke: var(--traced); stroke-width: 2; stroke-dasharray: 5 4; pointer-events: none }
text { fill: var(--muted-foreground); font-size: 10px; font-weight: 600; text-anchor: end; stroke: var(--well); stroke-width: 4; paint-order: stroke }
.plug { cursor: crosshair }
.reach { fill: transparent }
.dot { fill: #7f8da3; stroke: var(--well); stroke-width: 2 }
.loose .dot { fill: var(--well); stroke: var(--spoiled) }
.plug:hover .dot { fill: var(--traced) }
