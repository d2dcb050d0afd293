.results { display: grid; grid-template-columns: minmax(0, 1fr) 17rem; gap: 1.75rem; align-items: start; font: var(--font-size) / 1.45 var(--font-sans); }
:is(header, .actions, .local) :global(button) { min-height: 1.9rem; padding-inline: 0.6rem; border: 1px solid var(--border); background: var(--card); color: var(--foreground); font-size: 0.82rem; }
:is(header, .actions, .local) :global(button:hover) { background: var(--selected); }

header { display: flex; flex-wrap: wrap; gap: 0.5rem; align-items: center; justify-content: space-between; margin-bottom: 0.4rem; }
ol { margin: 0.75rem 0 0; padding: 0; list-style: none; }
li { margin: 0; padding-block: 0.7rem; border-top: 1px solid var(--border); }
h2, h3 { margin: 0; }
h3 { font: 700 0.9rem / 1.5 var(--font-sans); letter-spacing: 0; }

.download { display: flex; flex-wrap: wrap; gap: 0.5rem 0.9rem; align-items: center; }
.download p { flex: 1 1 16rem; }
.download .changed { flex-basis: 100%; padding: 0.5rem 0.75rem; border-radius: var(--radius); background: var(--warning-soft); }
.changed code { background: var(--card); color: var(--foreground); }

.stretch { display: grid; grid-template-columns: 1.7rem 6.5rem minmax(0, 1fr) auto; gap: 0.5rem 0.7rem; align-items: start; }
.stretch:focus { background: var(--selected); outline: none; }
.numeral { display: grid; place-items: center; height: 1.7rem; border-radius: 50%; background: var(--sure); color: #fff; font-size: 0.8rem; font-weight: 700; }
.guessed .numeral { background: var(--guessed); color: #211a12; }
.actions { display: flex; gap: 0.35rem; }

dl { display: grid; grid-template-columns: 11.5rem minmax(0, 1fr); gap: 0.3rem 0.7rem; align-items: baseline; margin: 0; }
dt, dd { margin: 0; }
dt { padding-inline-end: 0.3rem; } /* A label that wraps has padding past the end of each line. */
dt code { color: var(--foreground); font-size: 0.8rem; box-decoration-break: clone; }
dd { color: var(--muted-foreground); font-size: 0.8rem; }

.local { padding: 1rem; border-radius: var(--radius); background: var(--warning-soft); }

@media (max-width: 70rem) {
  .results { grid-template-columns: minmax(0, 1fr); }
}

@media (max-width: 48rem) {
  .stretch { grid-template-columns: 1.7rem minmax(0, 1fr) auto; }
  dl { grid-area: 2 / 2 / auto / -1; grid-template-columns: minmax(0, 1fr); }
}
