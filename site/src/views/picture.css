svg { display: block; width: 100%; background: black; isolation: isolate }
.layer { mix-blend-mode: plus-lighter }
.slate { fill: #4a3208 }
text { fill: var(--missing); font: 700 20px var(--mono); letter-spacing: 3px; text-anchor: middle }
.glitch { fill: var(--spoiled) }
