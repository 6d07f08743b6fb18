.chart { --sky-top: #141e36; --sky-middle: #1f2c4c; --horizon: #1f2c4c; padding-bottom: 0.75rem }
.lanes { display: flex; flex-wrap: wrap; font-size: 0.8rem }

/* A lane is wide enough for four of the longest label, side by side. */
.lane {
  flex: 1 1 max(9.5rem, 4 * (var(--label-width) + 1ch));
  min-width: 0;
  border-top: var(--beam);
  box-shadow: 1px 0 #fff2;
}

.plot { position: relative; height: clamp(14rem, 40vw, 20rem) }

/* This leaves room for a label above the highest mark and below the lowest. */
.wind, .mark { --level: calc(2.75rem + var(--height) * (100% - 5.5rem)) }

.wind, .wind-sample {
  border-top: 2px solid #9fd0ff;
  background: linear-gradient(#9fd0ff47, #9fd0ff00);
}

.wind { position: absolute; inset: auto 0 0; height: var(--level) }
.wind-sample { width: 1.5rem; height: 0.9rem }

/* A mark is the cord, from the beam down to its number. */
.mark {
  position: absolute;
  inset: 0 auto var(--level) calc(var(--column, 4) * 25% - 12.5%);
  width: 1px;
  background: #fff6;
}

.mark.guess { background: none }
.mark > * { position: absolute; top: 100%; left: 50% }
.mark > .dot { translate: -50% -50% }

.mark > b {
  padding-inline: 0.15em;
  border-radius: 0.25rem;
  background: #141e36d9;
  font-size: min(1em, 2.8vw);
  translate: -50% 0.95rem;
  white-space: nowrap;
}

/* A label stays on its own side of the wind. */
.mark:is(.silent, .over) > b { translate: -50% calc(-100% - 0.95rem) }

.dot {
  display: grid;
  place-content: center;
  width: var(--dot-size, 1.5rem);
  height: var(--dot-size, 1.5rem);
  border: 2px solid var(--seat);
  border-radius: 50%;
  background: var(--seat);
  color: #0b1224;
  font-weight: 700;
}

.rang .dot { box-shadow: 0 0 0.7rem var(--seat) }
.silent .dot { background: #141e36; color: var(--seat) }
.guess .dot { border-color: white; border-radius: 0.15rem; transform: rotate(45deg) scale(0.8) }

h3 {
  margin: 0;
  padding: 0.5rem;
  color: var(--seat);
  font-size: 1rem;
  text-align: center;
  overflow-wrap: anywhere;
}

.legend {
  --seat: #dfe5f2;
  --dot-size: 0.9rem;
  display: flex;
  flex-wrap: wrap;
  justify-content: center;
  gap: 0.5rem 1.5rem;
  margin: 0;
  padding: 1rem 1rem 0;
  border-top: 1px solid #fff2;
  font-size: 0.875rem;
}

.legend li { display: flex; gap: 0.5rem; align-items: center; margin: 0 }

@media (prefers-reduced-motion: no-preference) {
  .wind, .mark { transition: height 0.5s, bottom 0.5s }
}
