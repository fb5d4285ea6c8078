.path { position: relative; display: flex; flex-direction: column; gap: 0.5rem; }
.path.best { border-color: var(--tone); box-shadow: 0 0 0 1px var(--tone), 0 8px 20px -12px var(--tone); }

.ribbon {
  position: absolute;
  inset: -0.7rem 1rem auto auto;
  display: flex;
  align-items: center;
  gap: 0.2rem;
  padding: 0.1rem 0.6rem;
  border-radius: 1rem;
  background: var(--tone);
  color: var(--sheet);
  font-size: 0.75rem;
  font-weight: 700;
}

h3 { color: var(--tone); font-size: 1.15rem; }
.cost { font: 700 1.9rem/1 var(--font-heading); font-variant-numeric: lining-nums; }
.steps { min-height: 2lh; color: var(--muted-foreground); }
.voids { font-weight: 600; }

.bar { display: flex; gap: 2px; height: 0.6rem; overflow: hidden; border-radius: 1rem; }
.bar span { background: var(--tone); transition: flex-grow 0.45s ease-out; }

ul { flex: 1; margin: 0; padding: 0; list-style: none; }
li { display: grid; grid-template-columns: 3.4rem 1fr auto; margin: 0.15rem 0; }
