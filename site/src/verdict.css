.verdict {
  display: flex;
  flex-wrap: wrap;
  align-items: center;
  gap: 1.25rem 2rem;
  padding: 1.4rem 1.75rem;
  border-radius: 1rem;
  background: color-mix(in srgb, var(--tone) 11%, var(--sheet));
  box-shadow: inset 0 0 0 1px color-mix(in srgb, var(--tone) 35%, transparent);
  transition: background 0.3s;
}

.words { display: grid; flex: 1 1 12rem; gap: 0.45rem; }
h2 { color: var(--tone); font-size: clamp(1.8rem, 3.2vw, 2.6rem); line-height: 1.05; scroll-margin-top: 7rem; }

/* The limit hangs on a repair shop's paper tag, with a hole punched at its point. */
.tag {
  display: grid;
  gap: 0.15rem;
  min-width: 16.5rem;
  padding: 1rem 1rem 1rem 3rem;
  border-radius: 0.5rem;
  background: var(--tag);
  color: var(--tag-ink);
  clip-path: polygon(1.9rem 0, 100% 0, 100% 100%, 1.9rem 100%, 0 68%, 0 32%);
  mask: radial-gradient(circle at 1.3rem 50%, transparent 0.38rem, black 0.42rem);
  rotate: -2deg;
}

.tag .eyebrow, .tag small { color: inherit; }
.tag small { max-width: 12.5rem; line-height: 1.3; }
#limit-warning { font-weight: 700; }
.tag strong { font: 700 2.4rem/1.1 var(--font-heading); font-variant-numeric: lining-nums; }

.words :global(:is(.money, .finding)) { max-width: 15rem; margin-block: 0.3rem; font-weight: 400; }

.verdict-bar { display: none; }

@media screen and (width < 64rem) {
  .verdict-bar {
    position: sticky;
    bottom: 0.5rem;
    display: flex;
    justify-content: space-between;
    gap: 1rem;
    margin: 0.5rem;
    padding: 0.55rem 0.9rem;
    border-radius: 0.75rem;
    background: var(--tone);
    color: var(--sheet);
    box-shadow: 0 4px 16px #0005;
    text-decoration: none;
  }

  .verdict-bar .eyebrow { display: block; color: inherit; }
}
