.tag {
  position: relative;
  display: grid;
  place-content: center;
  justify-items: center;
  min-height: 3.6rem;
  margin: 0.6rem 0 0;
  padding: 0.25rem;
  border: 1px solid #fff5;
  border-radius: 0.4rem;
  background: #0b1224aa;
  text-align: center;
  transition: background-color 0.8s, box-shadow 0.8s;
}

/* The string that it hangs by. */
.tag::before {
  content: "";
  position: absolute;
  inset: auto auto 100% 50%;
  height: calc(0.6rem + 1px);
  border-left: 1px solid #fff8;
}

.not_hung { border-style: dashed; background: #0b122433; color: #fffc }
.waiting { border-color: var(--seat) }
.rang { background: var(--seat); box-shadow: 0 0 1rem -0.2rem var(--seat); color: #0b1224 }

.outcome { display: flex; gap: 0.3rem; align-items: center; font-size: 0.8rem }
small { position: absolute; inset: 0.1rem auto auto 0.3rem; color: inherit; font-size: 0.65rem }
strong { font-size: 1.1rem; line-height: 1.3 }
.long { font-size: 0.9rem }
.longest { font-size: 0.68rem }
.secret { letter-spacing: 0.15em; opacity: 0.7 }

button {
  height: 1.6rem;
  min-height: 0;
  background: color-mix(in srgb, currentColor 12%, transparent);
  color: inherit;
  font-size: 0.8rem;
}

button:hover { background: color-mix(in srgb, currentColor 24%, transparent) }

/* The whole tag takes the press, which makes it big enough for a thumb. */
button::after { content: ""; position: absolute; inset: 0 }
