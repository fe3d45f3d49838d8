.steps { display: grid; gap: 1.25rem; counter-reset: step; list-style: none }
.step { display: grid; grid-template-columns: 2rem 1fr; gap: .85rem; margin: 0; counter-increment: step }
.step > div { display: grid; gap: .35rem; justify-items: start }
.step :is(h3, p, a) { margin: 0 }
.step h3 { line-height: 2rem }
.step p, .done h3 { color: var(--muted-foreground) }
.number-badge { display: grid; place-items: center; height: 2rem; border-radius: 50%; background: var(--secondary); font-weight: 650 }
.step:not(.done) .number-badge::before { content: counter(step) }
.done .number-badge { background: var(--primary); color: var(--primary-foreground) }
