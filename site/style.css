@import "stet/look";

/* The blue of a sky before rain. The build works out the page's other colors from it. */
@palette { color: #35548f }

:root {
  --background: light-dark(#fbf9f5, #0e121b);
  --radius: 0.5rem;
  --spacing: 4.5px;
  --font-size: 1rem;
  --font-heading: "Iowan Old Style", "Palatino Linotype", Palatino, Georgia, serif;
}

h1 { font-size: clamp(1.5rem, 4vw, 2.25rem) }
h1, h2, p, aside strong { overflow-wrap: anywhere }
main.flow section { border-color: var(--border) }
main > form.card { max-width: none }
.brand { font-family: var(--font-heading) }
.account-link { text-decoration: none }

.eyebrow {
  font-size: 0.8rem;
  font-weight: 600;
  letter-spacing: 0.08em;
  text-transform: uppercase;
  opacity: 0.8;
}

.eyebrow, .eyebrow + h1 { margin: 0 }

.big-number { height: 3.25rem; font-size: 1.6rem; font-weight: 600 }

.join-code {
  padding: 0.6rem;
  border-radius: var(--radius);
  background: var(--muted);
  font: 600 1.6rem ui-monospace, monospace;
  letter-spacing: 0.1em;
  text-align: center;
  user-select: all;
}

.sky {
  --beam: 0.7rem solid #7a5538;
  overflow: hidden;
  border-radius: 0.875rem;
  background: linear-gradient(var(--sky-top, #1f3560), var(--sky-middle, #44507f) 65%, var(--horizon, #96646f));
  color: #f6f4ef;
  print-color-adjust: exact;
}

.sky :is(button, .button).primary { background: #f0c668; color: #1c1707 }

/* Each player has a color, by the order in which they joined. */
[class*="seat-"] { --seat: oklch(0.82 0.125 var(--hue)) }
.seat-0 { --hue: 85 }
.seat-1 { --hue: 185 }
.seat-2 { --hue: 15 }
.seat-3 { --hue: 295 }
.seat-4 { --hue: 135 }
.seat-5 { --hue: 240 }
.seat-6 { --hue: 50 }
.seat-7 { --hue: 335 }
.seat-8 { --hue: 110 }
.seat-9 { --hue: 210 }

.welcome { display: flex; flex-wrap: wrap; gap: 1.5rem }
.welcome > .sky { flex: 1 1 20rem }

.sign-in { width: 100%; max-width: 24rem; margin-inline: auto }
.signed-out { visibility: hidden }
.sign-in-again { width: 26rem; border: 0; background: none; box-shadow: none }
.sign-in-again[open] { display: grid; gap: 1rem }
.sign-in-again > .row { order: -1 }
.sign-in-again::backdrop { background: var(--background) }
fieldset[name=code] { display: contents }
