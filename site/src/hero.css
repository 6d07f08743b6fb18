.hero {
  display: flex;
  flex-wrap: wrap-reverse;
  justify-content: center;
  column-gap: 2rem;
  padding-inline: clamp(1.25rem, 4vw, 2.5rem);
  border-top: var(--beam);
}

.words {
  display: grid;
  flex: 1 1 var(--words-width, 20rem);
  gap: 0.9rem;
  place-content: center start;
  justify-items: start;
  padding-block: clamp(1.25rem, 4vw, 2.5rem);
}

.words > :global(*) { margin: 0 }

.chimes { display: flex; justify-content: center; min-width: 0 }
.chimes > ::before { content: ""; display: block; width: 1px; margin: auto; background: #fff8 }
.chimes > :nth-child(2)::before { height: min(5vw, 4rem) }
.chimes > :nth-child(3)::before { height: min(2vw, 1.5rem) }
.chimes > :nth-child(4)::before { height: min(4vw, 3rem) }
