polyline, path { fill: none; vector-effect: non-scaling-stroke; }
polyline { stroke: var(--tone); stroke-width: 2.5; stroke-linecap: round; stroke-linejoin: round; }
.moving { stroke-dasharray: 1 5; }
.rule { stroke: var(--well); }
