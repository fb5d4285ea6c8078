@import "stet/look";

@palette { color: #2456a6; gray: warm; buttons: ink }

:root {
  --font-heading: "Iowan Old Style", Charter, "Palatino Linotype", "Liberation Serif", serif;
  --paper: light-dark(#f5f0e6, #161513);
  --sheet: light-dark(#fffdf8, #211f1c);
  --well: light-dark(#efe9dc, #322f2a);
  --tag: #f6cd6b;
  --tag-ink: #3a2a05;
}

/* Each path keeps its color wherever it appears. */
.tone-replace { --tone: light-dark(#b2451c, #f59b73); }
.tone-part { --tone: light-dark(#14735a, #5fd0ac); }
.tone-repair { --tone: light-dark(#2456a6, #8db6f7); }
.tone-elsewhere { --tone: light-dark(#7440a0, #cba6f0); }

body { background: var(--paper); }
h1, h2, h3, p, figure { margin: 0; }
h2, h3 { font-family: var(--font-heading); letter-spacing: -0.01em; }

.eyebrow {
  color: var(--muted-foreground);
  font-size: 0.7rem;
  font-weight: 700;
  letter-spacing: 0.08em;
  text-transform: uppercase;
}

.page {
  display: grid;
  grid-template-columns: minmax(0, 1fr);
  align-items: start;
  gap: 1.25rem 1.75rem;
  max-width: 84rem;
  margin-inline: auto;
  padding: 1.25rem clamp(0.75rem, 2.5vw, 2rem) 2rem;
}

.findings { display: grid; grid-template-columns: minmax(0, 1fr); gap: 1.75rem; padding-top: 1rem; }

/* The verdict's bar mustn't cover the question that has the focus. */
:root { scroll-padding-bottom: 5rem; }

/* The questions scroll by themselves, so that any answer can be watched changing any figure. */
@media screen and (min-width: 64rem) {
  .page { grid-template-columns: 24rem minmax(0, 1fr); }

  .questions {
    position: sticky;
    top: 1rem;
    max-height: calc(100dvh - 2rem);
    overflow-y: auto;
    scrollbar-width: thin;
  }
}

main section { display: grid; grid-template-columns: minmax(0, 1fr); gap: 0.75rem; }
main section h2 { font-size: 1.45rem; }

.panel { padding: 1.1rem 1.25rem; border: 1px solid var(--border); border-radius: 1rem; background: var(--sheet); }
.panel tr { --row-background: var(--sheet); }
.toned { color: var(--tone); font-weight: 600; }
.cards { display: grid; grid-template-columns: repeat(auto-fit, minmax(15rem, 1fr)); gap: 1rem; }

/* Four cards go two by two, so that the last isn't left alone under a row of three. */
.cards:has(> :nth-child(4)) { grid-template-columns: repeat(auto-fit, minmax(max(15rem, 40%), 1fr)); }

/* A chart's drawing stretches to fit. Its labels are laid over it, so that they keep their size. */
.charts { display: grid; grid-template-columns: repeat(auto-fit, minmax(min(22rem, 100%), 1fr)); gap: 1.75rem 1rem; }
.charts section { grid-template-rows: auto 1fr; }
.plot { position: relative; height: 14rem; margin: 0.5rem 0.75rem 2.75rem 2.9rem; }
.plot svg { display: block; width: 100%; height: 100%; overflow: visible; }
.plot > span { position: absolute; color: var(--muted-foreground); font-size: 0.75rem; white-space: nowrap; pointer-events: none; }
.x-label { top: calc(100% + 0.3rem); translate: -50% 0; }
.y-label { right: calc(100% + 0.5rem); translate: 0 -50%; }
.dot { width: 0.8rem; height: 0.8rem; border: 2px solid var(--sheet); border-radius: 50%; background: var(--tone); translate: -50% -50%; }

.legend { margin: 0.4rem 0 0; padding: 0; color: var(--foreground); list-style: none; }
.legend li { display: flex; align-items: center; gap: 0.5rem; margin: 0.1rem 0; }
.legend li::before { content: ""; width: 0.7rem; height: 0.7rem; border-radius: 0.2rem; background: var(--tone); }
.legend strong { margin-inline-start: auto; }
