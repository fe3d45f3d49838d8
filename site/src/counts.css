.close-calls { display: inline-flex; align-items: center; gap: .35rem; color: var(--muted-foreground) }
.close-calls.some { color: var(--warning); font-weight: 600 }
