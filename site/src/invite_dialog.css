/* The dialog may be inside a table's cell, whose styles it would inherit. */
.invite form { white-space: normal; text-align: start }
.choice {
  display: flex; align-items: center; gap: .6rem; padding: .75rem;
  border: 1px solid var(--border); border-radius: var(--radius);
}
.choice:has(:checked) { border-color: var(--ring); background: var(--selected) }
.counts { display: grid; justify-items: end; margin-inline-start: auto; font-size: .875rem; white-space: nowrap }
