.welcome {
  display: grid; grid-template-columns: repeat(auto-fit, minmax(min(22rem, 100%), 1fr));
  gap: 2rem 4rem; align-content: center; align-items: center;
  max-width: 66rem; min-height: 100dvh; margin-inline: auto; padding: 2rem 1.25rem;
}
.pitch { display: grid; gap: 1.25rem }
.name { display: flex; align-items: center; gap: .5rem; font-weight: 650; color: var(--primary-text) }
h1 { margin: 0; font-size: clamp(1.75rem, 4vw, 2.6rem); line-height: 1.15 }
.muted { margin: 0; font-size: 1.05rem }
