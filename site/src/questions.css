.questions { border: 1px solid var(--border); border-radius: 1rem; background: var(--sheet); counter-reset: step; }

section { display: grid; gap: 0.8rem; padding: 1.1rem 1.25rem 1.25rem; }
footer { display: flex; align-items: center; justify-content: space-between; padding: 0.9rem 1.25rem; }
section + section, footer { border-top: 1px dashed var(--border); }

h2 { display: flex; align-items: center; gap: 0.6rem; font-size: 1.25rem; }

h2::before {
  counter-increment: step;
  content: counter(step);
  display: grid;
  place-items: center;
  width: 1.5rem;
  height: 1.5rem;
  border-radius: 50%;
  background: var(--tag);
  color: var(--tag-ink);
  font: 700 0.8rem var(--font-sans);
}

label { font-weight: 400; }

.repairs { display: grid; grid-template-columns: 1fr 1fr; gap: 0.4rem; }
.repairs > span { grid-column: 1 / -1; }
