// A few words under an evening sky, beside a row of chimes.
import ./wind_chime { WindChime }

pub view Hero(seats: List<Int> = [0, 1, 2, 3], children: view()) {
  <div class="hero sky dark">
    <div class="words">children()</div>
    <div class="chimes">
      for seat in seats { <div class="seat-{seat}"><WindChime/></div> }
    </div>
  </div>
}
