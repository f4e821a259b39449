svg {
  display: block;
  width: min(100%, 55dvh);
  margin-inline: auto;
  height: auto;
  background: var(--paper);
  cursor: crosshair;
  touch-action: none;
  user-select: none;
}

path { fill: var(--ink); shape-rendering: crispEdges; }
line { stroke: rgb(140 128 110 / 0.3); stroke-width: 0.05; }
line.mirror { stroke: var(--coral); stroke-width: 0.12; stroke-dasharray: 0.3; }
text { font: italic 1.35px var(--font-heading); text-anchor: middle; fill: #7d7464; }

.cursor { fill: none; stroke: var(--coral); stroke-width: 0.2; visibility: hidden; }
svg:focus-visible .cursor { visibility: visible; }
