dl { --column-width: 14rem; --gap: 1.5rem }
dl > div { display: grid; gap: 0.4rem; align-content: start }
dt { display: flex; gap: 0.5rem; align-items: center; color: var(--primary-text); font-weight: 600 }
dd { margin: 0; color: var(--muted-foreground) }
