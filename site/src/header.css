header { display: flex; flex-wrap: wrap; grid-column: 1 / -1; align-items: center; gap: 0.75rem; }
hgroup { margin-inline-end: auto; }

h1 { font-size: 2.1rem; line-height: 1.1; }
h1 em { color: var(--muted-foreground); font-weight: 400; }

.appliances { display: flex; gap: 0.4rem; }
.appliances button { border: 1px solid var(--border); background: var(--sheet); color: var(--foreground); }
.appliances button[aria-pressed="true"] { background: var(--foreground); color: var(--background); }

@media (max-width: 34rem) {
  .appliances { width: 100%; }
  .appliances button { flex: 1; flex-direction: column; gap: 0.15rem; height: auto; padding: 0.5rem 0.25rem; font-size: 0.8rem; }
}
