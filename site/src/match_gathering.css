.card { --gap: 0.75rem; outline: none }
.gather > :global(button) { width: 100% }
.members { outline: none }
