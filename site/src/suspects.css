.panel.suspects { display: flex; flex-wrap: wrap; padding: 0; overflow: hidden; }

.blueprint {
  display: grid;
  flex: 1 1 14rem;
  padding: 0.25rem;
  overflow: hidden;
  background:
    linear-gradient(#ffffff0d 1px, transparent 1px) 0 0 / 1rem 1rem,
    linear-gradient(90deg, #ffffff0d 1px, transparent 1px) 0 0 / 1rem 1rem,
    #17325c;
  print-color-adjust: exact;
}

.odds { flex: 6 1 34.5rem; align-self: center; min-width: 0; margin: 0.5rem; border: 0; background: none; }
.odds :global(:is(th, td)) { padding-inline: 0.4rem; }
.odds :global(tr > :last-child) { padding-inline-start: 0.75rem; }
.odds :global(td:last-child) { white-space: normal; }

.letter {
  display: inline-grid;
  place-items: center;
  width: 1.25rem;
  height: 1.25rem;
  margin-inline-end: 0.5rem;
  border-radius: 50%;
  background: var(--tag);
  color: var(--tag-ink);
  font-size: 0.7rem;
  font-weight: 700;
}

.track { display: inline-flex; width: 3vw; max-width: 8rem; height: 0.5rem; border-radius: 1rem; background: var(--well); }
.track span { border-radius: inherit; background: #e3a21a; transition: width 0.45s ease-out; }
.chance { display: inline-block; min-width: 3.6rem; }

/* Five columns don't fit a phone, so each fault's name gets a line above its figures. */
@media (max-width: 40rem) {
  .track { display: none; }
  .chance { min-width: 0; }
  .odds :global(table) { display: grid; grid-template-columns: repeat(3, minmax(max-content, auto)) auto; }
  .odds :global(:is(thead, tbody, tr)) { display: grid; grid-column: 1 / -1; grid-template-columns: subgrid; }
  .odds :global(tr) { padding-block: 0.4rem; border-bottom: 1px solid var(--border); }
  .odds :global(:is(th, td)) { height: auto; padding: 0.15rem 0.1rem; border: 0; box-shadow: none; font-size: 0.8rem; }
  .odds :global(tr > :first-child) { grid-column: 1 / -1; }
  .limit { margin-inline-start: 0.3rem; }
  .fault { font-size: 0.9rem; font-weight: 600; }
}
