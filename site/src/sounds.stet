// The wind and the chimes, made with Web Audio.
import browser
import icons { Icon }
import random
import storage

// Each seat has a note, in hertz. They're pentatonic, so any of them sound well together.
const notes = [523.25, 659.26, 783.99, 1046.5, 587.33, 880.0, 1174.66, 440.0, 1318.51, 392.0]

// A struck tube sounds at these multiples of its note. The higher ones are fainter and briefer.
const overtones = [1.0, 2.76, 5.4]

live muted = storage.slot("muted", false, area: :device)
var audio: AudioContext? = none

// A browser allows sound only after a click or a key press, so the layout calls this at each.
pub action wake() {
  overlap if running

  if @muted.value { return }
  if @audio is none and window.supports("AudioContext") { @audio = AudioContext() }
  context = @audio else return

  // If the browser refuses, the game goes on in silence, and the next press tries again.
  if context.state != :running {
    await context.resume() catch _ {}
  }
}

fn output() -> AudioContext? {
  context = try @audio
  if @muted.value or context.state != :running { none } else { context }
}

pub fn ring(seat: Int) {
  context = output() else return
  note = notes[seat.floor_mod(notes.size)]

  // The clapper bounces twice.
  for (delay, loudness) in [(0.0, 0.2), (0.19, 0.08), (0.46, 0.04)] {
    strike(context, note, context.current_time + delay, loudness)
  }
}

// The storm rings every chime on the porch.
pub fn peal(seat_count: Int) {
  whoosh()
  for seat in 0..seat_count {
    await sleep(200ms)
    ring(seat)
  }
}

fn strike(context: AudioContext, note: F64, start: F64, loudness: F64) {
  for overtone in overtones {
    end = start + 3.0 / overtone
    tone = OscillatorNode(context, frequency: note * overtone)
    volume = GainNode(context)
    volume.gain.set_value_at_time(loudness / overtone, start)
    volume.gain.exponential_ramp_to_value_at_time(0.0005, end)
    tone.connect(volume)
    volume.connect(context.destination)
    tone.start(start)
    tone.stop(end)
  }
}

// Three seconds of noise, which swells and rises in pitch, and then dies away.
pub fn whoosh() {
  context = output() else return
  now = context.current_time
  source = AudioBufferSourceNode(context, buffer: noise(), loop_value: true)
  band = BiquadFilterNode(context, type: :bandpass, q: 1.5)
  volume = GainNode(context)
  swell(band.frequency, now, 250.0, 700.0)
  swell(volume.gain, now, 0.0, 0.25)
  source.connect(band)
  band.connect(volume)
  volume.connect(context.destination)
  source.start(now)
  source.stop(now + 3.0)
}

fn swell(setting: AudioParam, start: F64, low: F64, high: F64) {
  setting.set_value_at_time(low, start)
  setting.linear_ramp_to_value_at_time(high, start + 0.9)
  setting.linear_ramp_to_value_at_time(low, start + 3.0)
}

fn noise() -> AudioBuffer {
  var generator = random.new(1)
  samples = List.filled_by(22_050, _ => F32(generator.float() * 2.0 - 1.0))
  buffer = AudioBuffer(length: samples.size, sample_rate: samples.size)
  buffer.copy_to_channel(samples, 0)
  buffer
}

pub view SoundButton() {
  <button
    class="ghost icon"
    // A test can't listen, so it reads this.
    data-sound={if @audio is none { "asleep" } else { "awake" }}
    aria-label={if @muted.value { "Turn the sound on" } else { "Turn the sound off" }}
    on.click={
      @muted.set(not @muted.value)
      wake()
    }
  >
    if @muted.value { <Icon name={icons.volume_x}/> } else { <Icon name={icons.volume_2}/> }
  </button>
}
