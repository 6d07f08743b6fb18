.porch {
  position: relative;
  display: flex;
  flex-direction: column;
  min-height: 20rem;
  padding-bottom: 1rem;
}

.nobody { margin: auto; padding: 2rem; text-align: center }

.players {
  display: flex;
  flex-wrap: wrap;
  row-gap: 1.75rem;
  margin: 0;
  padding: 0;
  list-style: none;
  outline: none;
}

/* Each player brings a piece of the beam, so that a second row has one too. */
.player {
  display: flex;
  flex: 1 1 6.5rem;
  flex-direction: column;
  align-items: center;
  max-width: 100%;
  margin: 0;
  padding-inline: 0.4rem;
  border-top: var(--beam);
  outline: none;
}

.plain { width: auto; padding: 0; background: none }

h3 {
  max-width: 100%;
  margin: 0;
  padding: 0.2rem 0.5rem;
  border: 1px solid var(--seat);
  border-radius: 1rem;
  background: #0b1224aa;
  font: 600 0.9rem/1.4 var(--font-sans);
  text-align: center;
  overflow-wrap: break-word;
}

/* A row's tags stay level, however many lines each name takes. */
h3:has(+ .tags) { flex-grow: 1; align-content: center }

h3.me { background: var(--seat); color: #0b1224 }
h3 + button { margin-top: 0.5rem; color: inherit }

.tags { width: 100%; max-width: 8.5rem; margin: 0; padding: 0; list-style: none }

.looks {
  display: flex;
  flex-wrap: wrap;
  justify-content: center;
  gap: 0.25rem 1.5rem;
  margin: 1.25rem 1rem 0;
  padding: 0;
  font-size: 0.875rem;
}

.looks li { display: flex; gap: 0.4rem; align-items: center; margin: 0; overflow-wrap: anywhere }

[data-weather=clouding] { --sky-top: #1c2c4e; --sky-middle: #3b4468; --horizon: #6f5873 }
[data-weather=looming] { --sky-top: #172238; --sky-middle: #2f3a52; --horizon: #4b5268 }
[data-weather=storm] { --sky-top: #0d131f; --sky-middle: #1f2937; --horizon: #34494f }
