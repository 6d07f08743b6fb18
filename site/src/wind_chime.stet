// A drawing of a wind chime, in the color of the seat that it's drawn in.

const tube_lengths = [38, 50, 60, 46, 34]

pub view WindChime(is_ringing: Bool = false) {
  <svg class="wind-chime" class.ringing={is_ringing} viewBox="0 0 80 104" aria-hidden="true">
    <path class="cord" d="M40 0V104M40 10 16 26M40 10 64 26"/>
    for i, length in tube_lengths key i {
      x = 18 + i * 11
      <g class="tube" style.animation-delay="{i * -170}ms">
        <line class="cord" x1={x} y1="28" x2={x} y2="38"/>
        <rect x={x - 3} y="38" width="6" height={length} rx="2"/>
        <rect class="shine" x={x - 2} y="40" width="1.5" height={length - 4} rx="1"/>
      </g>
    }
    <rect class="cap" x="10" y="24" width="60" height="6" rx="3"/>
  </svg>
}
