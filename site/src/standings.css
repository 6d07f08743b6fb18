.member {
  display: grid;
  grid-template-columns: 3.5rem minmax(4rem, 1fr);
  align-items: center;
  justify-items: start;
}

.name { overflow-wrap: anywhere; white-space: normal }
