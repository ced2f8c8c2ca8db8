.lane { height: var(--lane-height) }
.ticks { position: relative; z-index: 2; height: var(--strip-top) }

.ticks span {
  position: absolute;
  bottom: 3px;
  translate: -50% 0;
  padding: 0 4px;
  border-radius: 4px;
  color: var(--muted-foreground);
  font: 11px/16px var(--mono);
  white-space: nowrap;
}

.ticks .hovered { background: var(--spare); color: var(--foreground) }
.ticks .marked { background: var(--mark); color: var(--well); font-weight: 700 }

.strip {
  height: var(--strip-height);
  background: var(--well);
  cursor: pointer;
  user-select: none;
  outline-offset: 3px;
}

svg { display: block; width: 100%; height: 100%; overflow: visible }
path { vector-effect: non-scaling-stroke }
.spare { fill: var(--spare) }
.ready { fill: var(--ready) }

/* The stroke keeps a lone frame visible when it's narrower than a pixel. */
.missing { fill: var(--missing); stroke: var(--missing); stroke-width: 0.75 }
.spoiled { fill: var(--spoiled); stroke: var(--spoiled); stroke-width: 0.75 }
.dividers { stroke: var(--card); stroke-width: 1.25 }
.traced { fill: var(--traced); clip-path: inset(0 0 68% 0) }
.outline { fill: none; stroke: white; stroke-width: 2 }

@media (max-width: 600px) {
  .ticks span:nth-child(even):not(.marked, .hovered) { display: none }
  .dividers { stroke-width: 0.5 }
}
