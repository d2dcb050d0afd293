.question { display: grid; gap: 0.85rem; max-width: none; outline: none; }
hgroup { display: flex; flex-wrap: wrap; gap: 0.1rem 0.9rem; align-items: baseline; }

.choices { display: grid; grid-template-columns: repeat(auto-fit, minmax(13rem, 1fr)); gap: 0.5rem; }

.choice {
  position: relative;
  display: flex;
  gap: 0.6rem;
  align-items: center;
  width: auto;
  padding: 0.4rem;
  border: 1px solid var(--border);
  border-radius: var(--radius);
  cursor: pointer;
}
.choice:hover { background: var(--muted); }
.choice:has(:checked) { border-color: var(--primary); background: var(--selected); box-shadow: 0 0 0 1px var(--primary); }
.choice:has(:focus-visible) { outline: 2px solid var(--ring); outline-offset: 3px; }
.choice input { position: absolute; inset: 0; width: 100%; height: 100%; margin: 0; opacity: 0; cursor: pointer; }
.choice :global(svg) { flex: none; width: 5rem; }
.choice small { display: block; color: var(--muted-foreground); line-height: 1.3; }

.where { display: flex; flex-wrap: wrap; gap: 0.6rem 0.9rem; align-items: center; }
.where :global(label) { display: flex; gap: 0.5rem; align-items: center; }
.where :global(.input) { width: 6rem; }
.next { margin-inline-start: auto; }

@media (max-width: 40rem) {
  .choice :global(svg) { width: 3rem; }
  .where p { order: -1; width: 100%; }
}
