.board {
  position: relative;
  flex: 1;
  min-height: 17rem;
  background: radial-gradient(#ffffff14 1px, transparent 1.2px) 0 0 / 20px 20px, var(--well);
}

.board > svg { position: absolute; inset: 0; width: 100%; height: 100% }
.wire { fill: none; stroke: #7f8da3; stroke-width: 2 }
