footer { --gap: 0.25rem 0.75rem; }
.small-print { width: min(66rem, 100vw - 1.5rem); max-width: none; }
h2 { font-size: 1.45rem; }
p, ul { margin-block: 0.5rem; }
