.barred { --gap: 0.5rem }
.name { min-width: 0; overflow-wrap: anywhere }
.barred button { flex: none }
