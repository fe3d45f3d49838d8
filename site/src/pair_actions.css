.swap { display: grid; gap: .75rem; padding: 1rem; border-radius: var(--radius); background: var(--muted) }
.swap.notable { background: var(--selected) }
