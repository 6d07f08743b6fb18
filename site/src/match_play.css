.verdict { font-size: 1.6rem }
.columns { align-items: start }
.scored li { display: block; overflow-wrap: anywhere }
.scores { margin: 0.25rem 0 0; font-size: 0.9rem }
.leaving { outline: none }
.leaving button { max-width: 100%; height: auto; overflow-wrap: anywhere; white-space: normal }
