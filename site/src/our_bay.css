.contact {
  display: flex; flex-wrap: wrap; align-items: center; justify-content: space-between; gap: .75rem;
  padding-block-start: 1rem; border-block-start: 1px solid var(--border);
}
.card h2 { font-size: 1.4rem; line-height: 1.25 }
