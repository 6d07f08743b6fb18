.next-step { outline: none }
.news { flex: 1 1 14rem; min-width: 0 }
.news p { margin: 0 }
