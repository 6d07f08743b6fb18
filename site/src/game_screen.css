header { gap: 0.75rem 2rem }
header > div { flex: 1 1 28rem }

.game { display: grid; grid-template-columns: minmax(0, 1fr); gap: 1rem; align-items: start }
.turn { --gap: 0.75rem; outline: none }
.turn > :global(button) { width: 100% }

.progress { display: flex; gap: 0.4rem; margin: 0; padding: 0; list-style: none }

.progress li {
  min-width: 4.6rem;
  margin: 0;
  padding-top: 0.3rem;
  border-top: 4px solid var(--primary);
  color: var(--muted-foreground);
  font-size: 0.8rem;
  white-space: nowrap;
}

.progress [aria-current] { color: var(--foreground); font-weight: 600 }
.progress [aria-current] ~ li { border-color: var(--border) }

@media (min-width: 56rem) {
  .game { grid-template-columns: 21rem minmax(0, 1fr); gap: 1.5rem }
}
