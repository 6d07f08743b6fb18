.barred { --gap: 0.5rem }
.name { flex: 1 1 0; min-width: 0; overflow-wrap: anywhere }
.call-off { align-self: end; justify-self: end }
