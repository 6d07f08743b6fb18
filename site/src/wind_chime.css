.wind-chime { display: block; width: clamp(4rem, 14vw, 6rem); overflow: visible }
.cord { fill: none; stroke: #fff8; stroke-width: 0.8 }
.cap { fill: #c99a62 }
.shine { fill: #fff9 }

.tube {
  --swing: 1.2deg;
  fill: var(--seat);
  transform-box: fill-box;
  transform-origin: top center;
  transition: filter 0.4s;
}

.ringing .tube { --swing: 13deg; filter: drop-shadow(0 0 5px var(--seat)) }

@media (prefers-reduced-motion: no-preference) {
  .tube { animation: swing 2.4s ease-in-out infinite alternate }
  .ringing .tube { animation-duration: 0.38s }
}

@keyframes swing {
  from { rotate: calc(-1 * var(--swing)) }
  to { rotate: var(--swing) }
}
