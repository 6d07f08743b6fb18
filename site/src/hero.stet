// A few words under an evening sky, beside a row of chimes.
import ./wind_chime { WindChime }

pub view Hero(children: view()) {
  <div class="hero sky dark">
    <div class="words">children()</div>
    <div class="chimes">
      for seat in 0..4 { <div class="seat-{seat}"><WindChime/></div> }
    </div>
  </div>
}
