rect { fill: var(--tone); fill-opacity: 0.8; stroke: var(--sheet); vector-effect: non-scaling-stroke; cursor: pointer; }

/* Replacing is paler, so that its region can be told from the others without seeing red and green. */
rect.tone-replace { fill-opacity: 0.45; }
rect:hover { fill-opacity: 1; }

.you { width: 1.1rem; height: 1.1rem; border: 3px solid var(--tag-ink); background: var(--tag); box-shadow: 0 0 0 2px white; }
.x-title { top: calc(100% + 1.25rem); left: 50%; translate: -50% 0; }
.y-title { top: 50%; left: -2.25rem; translate: -50% -50%; rotate: -90deg; }
