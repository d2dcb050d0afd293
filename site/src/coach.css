.coach { display: flex; gap: 0.5rem; align-items: center; padding: 0.5rem 0.75rem; border-radius: var(--radius); background: var(--muted); }
.coach:has(.success) { background: var(--success-soft); }
.coach button, .coach :global(svg) { flex: none; }
