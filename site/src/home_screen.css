header { margin-top: 2rem }

.games {
  display: grid;
  grid-template-columns: repeat(auto-fill, minmax(min(19rem, 100%), 1fr));
  gap: 1rem;
  padding: 0;
  list-style: none;
}

.games li { display: grid; margin: 0 }
.games a { --gap: 0.5rem; color: inherit; text-decoration: none; overflow-wrap: anywhere }
.games a:hover { border-color: var(--primary) }
