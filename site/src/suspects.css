.panel.suspects { display: flex; flex-wrap: wrap; padding: 0; overflow: hidden; }

.blueprint {
  display: grid;
  flex: 1 1 16.5rem;
  padding: 0.25rem;
  overflow: hidden;
  background:
    linear-gradient(#ffffff0d 1px, transparent 1px) 0 0 / 1rem 1rem,
    linear-gradient(90deg, #ffffff0d 1px, transparent 1px) 0 0 / 1rem 1rem,
    #17325c;
  print-color-adjust: exact;
}

.odds { flex: 99 1 31rem; align-self: center; min-width: 0; margin: 0.5rem; border: 0; background: none; }

.letter {
  display: inline-grid;
  place-items: center;
  width: 1.25rem;
  height: 1.25rem;
  margin-inline-end: 0.5rem;
  border-radius: 50%;
  background: var(--tag);
  color: var(--tag-ink);
  font-size: 0.7rem;
  font-weight: 700;
}

.track { display: inline-flex; width: 6vw; max-width: 8rem; height: 0.5rem; border-radius: 1rem; background: var(--well); }
.track span { border-radius: inherit; background: #e3a21a; transition: width 0.45s ease-out; }
.chance { display: inline-block; min-width: 3.3rem; }

@media (max-width: 34rem) {
  .track { display: none; }
  .chance { min-width: 0; }
  .letter { margin-inline-end: 0.3rem; }
  .odds :global(:is(th, td)) { padding-inline: 0.25rem; font-size: 0.8rem; }
}
