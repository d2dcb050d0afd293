.preview { display: grid; gap: 0.5rem; padding: 0.75rem; border-radius: var(--radius); background: var(--selected); }
.preview p { display: flex; flex-wrap: wrap; gap: 0.3rem; margin: 0; }
.preview strong { width: 100%; }
