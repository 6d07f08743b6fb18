@import "stet/look";

/* The blue of a sky before rain. The build works out the page's other colors from it. */
@palette { color: #35548f }

:root {
  --radius: 0.75rem;
  --font-size: 1rem;
  --font-heading: "Iowan Old Style", "Palatino Linotype", Palatino, Georgia, serif;
}

h1 { overflow-wrap: anywhere }
.brand { font-family: var(--font-heading) }
.account-link { text-decoration: none }

.sign-in { width: 100%; max-width: 24rem; margin-inline: auto }
.signed-out { visibility: hidden }
.sign-in-again { width: 26rem; border: 0; background: none; box-shadow: none }
.sign-in-again[open] { display: grid; gap: 1rem }
.sign-in-again > .row { order: -1 }
.sign-in-again::backdrop { background: var(--background) }
fieldset[name=code] { display: contents }
