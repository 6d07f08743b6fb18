.outcome {
  --words-width: 13rem;
  display: grid;
  grid-template-columns: repeat(auto-fit, minmax(min(24rem, 100%), 1fr));
  gap: 1rem 1.5rem;
}

.answer { color: #f0c668; font: 700 clamp(3.5rem, 9vw, 5rem) / 1 var(--font-heading) }
.answer.long { font-size: clamp(2rem, 4vw, 2.75rem) }
.verdict { font-size: 1.35rem }

.miss-below { display: block; font-size: 0.875em; white-space: normal }
.guess.long { font-size: 0.8rem }

@media (width < 24rem) {
  .guess.long { font-size: 0.7rem }
}

/* It takes about 28rem to fit the longest guess and the longest miss side by side. */
.guesses { container-type: inline-size }

@container (width < 30rem) {
  .guesses :global(.miss-column) { display: none }
}

@container (width >= 30rem) {
  .guesses:has(:global(.miss-column)) .guess { font-size: inherit }
  .guesses:has(:global(.miss-column)) .miss-below { display: none }
}

.ranked {
  display: grid;
  grid-template-columns: 3rem minmax(4rem, 1fr);
  align-items: center;
  justify-items: start;
}

.name { display: flex; align-items: center; overflow-wrap: anywhere; white-space: normal }

.name::before {
  content: "";
  flex: none;
  width: 0.75rem;
  height: 0.75rem;
  margin-inline-end: 0.5rem;
  border-radius: 50%;
  background: var(--seat);
}
