form, .alert { max-width: none }
.day {
  display: grid; grid-template-columns: 6.5rem 25rem 5rem 1fr; align-items: center; gap: .5rem 1rem;
  min-height: 3.4rem; padding-block: .5rem; border-block-start: 1px solid var(--border);
}
.day.heading { min-height: 0; padding-block-start: 0; border: 0 }
.day.heading > :global(.legend) { grid-column: 1 / 4 }
.bar { grid-column: 4 }
.trips { display: grid; gap: .4rem }
.trip { display: flex; flex-wrap: wrap; align-items: center; gap: .25rem .5rem }
.leeway p { margin: 0 }

@media (max-width: 62rem) {
  .day { grid-template-columns: 1fr auto }
  .day > button { grid-area: 1 / 2 }
  .trips, .bar, .day.heading > :global(.legend) { grid-column: 1 / -1 }
}
