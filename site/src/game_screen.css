.game { display: grid; grid-template-columns: minmax(0, 1fr); gap: 1rem; align-items: start }
.turn { outline: none }

@media (min-width: 56rem) {
  .game { grid-template-columns: 21rem minmax(0, 1fr); gap: 1.5rem }
}
