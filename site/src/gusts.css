.report {
  display: flex;
  gap: 0.5rem;
  align-items: center;
  justify-content: space-between;
  min-height: 3rem;
  margin: 0;
  padding: 0.4rem 0.5rem 0.4rem 1rem;
  background: #0b122488;
}

p { margin: 0; font-size: 0.95rem }
button { flex: none; color: inherit }

.streaks {
  position: absolute;
  display: none;
  width: 100%;
  height: 100%;
  margin: 0;
  pointer-events: none;
}

path {
  fill: none;
  stroke: #fff5;
  stroke-dasharray: 90 600;
  stroke-dashoffset: 90;
  stroke-width: 0.8;
  animation: blow 1.4s ease-in-out 2;
}

@media (prefers-reduced-motion: no-preference) {
  .streaks { display: block }
}

@keyframes blow {
  to { stroke-dashoffset: -420 }
}
