.day-bar {
  position: relative; height: 1.4rem; border-radius: 5px;
  background: linear-gradient(to right, var(--background) 1px, transparent 1px) 0 0 / 25% 100%, var(--accent);
}
.away { position: absolute; inset-block: 0; min-width: 2px; border-radius: 5px; background: var(--chart-1) }
.mark {
  position: absolute; inset-block: -.2rem; width: .35rem; translate: -50%;
  border-radius: 1rem; background: var(--destructive); outline: 2px solid var(--card);
}
.close-mark { position: absolute; inset-block-start: 50%; translate: -50% -50% }

.hour-scale { display: grid; grid-template-columns: repeat(4, 1fr); font-size: .75rem; color: var(--muted-foreground) }

.legend { display: flex; flex-wrap: wrap; gap: 1rem; font-size: .85rem; color: var(--muted-foreground) }
.key { display: flex; align-items: center; gap: .4rem }
.key::before { content: ""; width: .8rem; height: .8rem; border-radius: 3px; background: var(--accent) }
.key.out::before { background: var(--chart-1) }
.key.clashing::before { width: .35rem; height: 1rem; background: var(--destructive) }

/* A clash is a solid bar and a close call a hollow diamond, so they differ by more than color. */
.close-mark, .key.close::before {
  box-sizing: border-box; width: .75rem; height: .75rem; rotate: 45deg;
  border: 2px solid var(--warning); border-radius: 1px; background: var(--card);
}
