.print { display: block; width: 100%; height: auto; aspect-ratio: 1; background: var(--paper); }
path { fill: var(--ink); shape-rendering: crispEdges; }
.ring { fill: none; stroke: var(--coral); stroke-width: 0.6; }
