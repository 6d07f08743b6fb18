.known { padding: 0.75rem 1rem; border-radius: var(--radius); background: var(--muted) }
h2 + .muted { margin-top: -0.5rem }
form { gap: 0.6rem }
form button { width: 100% }
