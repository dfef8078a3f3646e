// The game's sounds, which are all made on the spot.
import browser
import random
import storage

live muted = storage.slot("muted", false)
pub live is_on = not @muted.value

// A browser allows sound only after a press, so this is made for the first one.
var audio: AudioContext? = none

pub fn toggle() { @muted.set(@is_on) }

pub fn start() { tune([392.0, 523.3], 0.09) }

pub fn turn() { note(1245.0, 0.0, 0.12) }

pub fn rattle(stones: Int) {
  for stone in 0..min(stones, 8) {
    hiss(500.0 + F64(Random.below(900)), F64(stone) * 0.07, 0.002, 0.07)
  }
}

pub fn summit() { tune([523.3, 659.3, 784.0, 1046.5], 0.12) }

pub fn storm() {
  hiss(3200.0, 0.0, 0.5, 2.0)
  hiss(70.0, 0.1, 0.1, 1.9)
}

// The tune climbs one note higher for each star.
pub fn verdict(stars: Int) { tune([329.6, 392.0, 523.3, 784.0][..=stars], 0.16) }

fn tune(frequencies: [F64], beat: F64) {
  for i, frequency in frequencies { note(frequency, F64(i) * beat, 0.5) }
}

fn note(frequency: F64, delay: F64, seconds: F64) {
  context = speaker() else return
  begins = context.current_time + delay
  tone = OscillatorNode(context, frequency: frequency, type: :triangle)
  tone.connect(envelope(context, begins, 0.005, seconds))
  tone.start(begins)
  tone.stop(begins + seconds)
}

// Noise around one frequency, which is a knock if it's short and rain if it's long.
fn hiss(frequency: F64, delay: F64, swell: F64, seconds: F64) {
  context = speaker() else return
  begins = context.current_time + delay
  source = AudioBufferSourceNode(context, buffer: noise(context, seconds))
  band = BiquadFilterNode(context, frequency: frequency, type: :bandpass)
  source.connect(band)
  band.connect(envelope(context, begins, swell, seconds))
  source.start(begins)
}

fn noise(context: AudioContext, seconds: F64) -> AudioBuffer {
  size = (seconds * 22_050.0).to_int_clamped(1, 100_000)
  var rng = random.new(size)
  buffer = context.create_buffer(1, size, 22_050)
  buffer.copy_to_channel(Float32Array(List.filled_by(size, _ => F32(rng.float() * 4.0 - 2.0))), 0)
  buffer
}

fn envelope(context: AudioContext, begins: F64, swell: F64, seconds: F64) -> GainNode {
  volume = GainNode(context, gain: 0.0)
  volume.gain.set_value_at_time(0.0, begins)
  volume.gain.linear_ramp_to_value_at_time(0.14, begins + swell)
  volume.gain.exponential_ramp_to_value_at_time(0.002, begins + seconds)
  volume.connect(context.destination)
  volume
}

fn speaker() -> AudioContext? {
  if not @is_on { return none }
  if @audio is none and window.supports("AudioContext") { @audio = AudioContext() }
  @audio
}
