svg { display: block; width: 100%; max-width: 17rem; margin: auto; overflow: visible; }

.lines { fill: none; stroke: #cfe1fb; stroke-width: 1.6; stroke-linecap: round; stroke-linejoin: round; }
.body { fill: #ffffff12; }
.inside { stroke: #8fb0de; stroke-width: 1.2; stroke-dasharray: 4 3; }

.glow { fill: #ffb938; fill-opacity: 0.55; stroke: var(--tag); filter: drop-shadow(0 0 6px #ffb938); }
.pin { fill: var(--tag); }
text { fill: var(--tag-ink); font-size: 11px; font-weight: 700; text-anchor: middle; }

@media (prefers-reduced-motion: no-preference) {
  .glow { transition: r 0.45s ease-out; }
}
