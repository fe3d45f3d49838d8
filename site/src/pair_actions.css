.swap { display: grid; gap: .75rem; padding: 1rem; border-radius: var(--radius); background: var(--muted) }
.swap.notable { background: var(--selected) }

.withheld {
  display: flex; flex-wrap: wrap; align-items: center; justify-content: space-between; gap: .75rem;
  padding: 1rem 1.25rem; border-radius: var(--radius); background: var(--selected);
}
:is(.swap, .withheld) p { margin: 0 }
