.choices { display: flex; flex-wrap: wrap; align-items: center; gap: 0.35rem 0.75rem; }
.choices > span { flex: 1 1 7rem; line-height: 1.25; }

.options { display: flex; padding: 2px; border-radius: 0.55rem; background: var(--well); }

.options label {
  position: relative;
  display: block;
  padding: 0.35rem 0.6rem;
  border-radius: 0.45rem;
  color: var(--muted-foreground);
  font-size: 0.82rem;
  font-weight: 600;
  white-space: nowrap;
  cursor: pointer;
}

.options label:hover { color: var(--foreground); }
.options label:has(:checked) { background: var(--foreground); color: var(--background); }
.options label:has(:focus-visible) { outline: 2px solid var(--ring); outline-offset: 2px; }
.options input { position: absolute; inset: 0; width: 100%; height: 100%; margin: 0; opacity: 0; cursor: pointer; }

.slider { display: grid; grid-template-columns: 1fr auto; gap: 0.25rem; font-weight: 400; }
.slider input { grid-column: 1 / -1; width: 100%; }

.money { display: grid; gap: 0.25rem; }
.money label { font-weight: 400; }
.money input { min-width: 0; font-weight: 600; }

@media (pointer: coarse) {
  .options label { padding-block: 0.6rem; }
}

@media (forced-colors: active) {
  .options label:has(:checked) { outline: 2px solid; }
}
