.next-clash { display: flex; align-items: center; gap: 1rem; padding: 1rem 1.25rem; border-radius: var(--radius); background: var(--warning-soft) }
.next-clash > :global(svg) { flex: none; width: 2rem; height: 2rem; color: var(--warning) }
.next-clash.none { background: var(--success-soft) }
.next-clash.none > :global(svg) { color: var(--success) }
.next-clash strong { display: block; font-size: 1.3rem }

.day { display: grid; grid-template-columns: 2.75rem 1fr; align-items: center; padding-block: .35rem }
.day.heading { padding-block: 0 }
.bar, ul { grid-column: 2 }
ul { display: flex; flex-wrap: wrap; gap: 0 1rem; margin: .35rem 0 0; padding: 0; list-style: none; font-size: .875rem }
ul:empty { display: none }
.clash, .close-call { margin: 0 }
.clash b { color: var(--destructive) }
.close-call b { color: var(--warning) }
