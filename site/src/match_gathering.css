.card { --gap: 0.75rem; outline: none }
.gather > :global(button) { width: 100% }
.members { outline: none }
.name { flex: 1 1 0; min-width: 0; overflow-wrap: anywhere }
.call-off { align-self: end; justify-self: end }
