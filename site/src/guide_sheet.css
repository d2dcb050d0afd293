ul { display: grid; gap: 0.7rem; margin: 0; padding: 0; }
.entry { display: grid; grid-template-columns: 4.5rem 1fr; gap: 0.75rem; align-items: center; margin: 0; }
.entry p { margin: 0 0 0.15rem; }
code { margin-inline-end: 0.3rem; }
