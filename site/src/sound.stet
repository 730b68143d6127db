// The game's sounds, which are all made from oscillators and noise.
import browser
import random
import storage

pub type Effect = stroke | rise | fall | refusal | reunion | victory

live setting = storage.slot("sound", true)
pub live is_on = @setting.value

// A browser allows sound only after a click or a key press, so this is made for the first effect.
var audio: AudioContext? = none

pub fn toggle() { @setting.set(not @is_on) }

pub fn make(effect: Effect) {
  if not @is_on { return }
  if @audio is none and window.supports("AudioContext") { @audio = AudioContext() }
  context = @audio else return
  if context.state == :suspended { wake(context) }
  match effect {
    :stroke => {
      pitch = 300.0 + F64(Random.below(160))
      glide(context, pitch, pitch * 2.0, seconds: 0.09, loudness: 0.03)
    }
    :rise => rush(context, 250.0, 1100.0)
    :fall => rush(context, 1000.0, 200.0)
    :refusal => glide(context, 220.0, 150.0, seconds: 0.25, loudness: 0.12)
    :reunion => {
      glide(context, 900.0, 1700.0, seconds: 0.25, loudness: 0.05)
      glide(context, 1400.0, 2400.0, seconds: 0.2, loudness: 0.04, delay: 0.22)
    }
    :victory => {
      for step, pitch in [392.0, 494.0, 587.0, 784.0, 988.0] {
        glide(context, pitch, pitch, seconds: 1.1, loudness: 0.07, delay: 0.11 * F64(step))
      }
    }
  }
}

// Some browsers keep a context silent until it's resumed during a click or a key press.
action wake(context: AudioContext) {
  overlap if running

  await context.resume() catch _ { return }
}

fn glide(context: AudioContext, from: F64, to: F64, seconds: F64, loudness: F64, delay: F64 = 0.0) {
  start = context.current_time + delay
  tone = OscillatorNode(context, frequency: from, type: :sine)
  tone.frequency.set_value_at_time(from, start)
  tone.frequency.exponential_ramp_to_value_at_time(to, start + seconds)
  tone.connect(swell(context, loudness, start, start + 0.015, start + seconds))
  tone.start(start)
  tone.stop(start + seconds)
}

const rush_seconds = 1.0
const noise_rate = 16000

// Moving water is noise, heard through a filter that opens or closes.
fn rush(context: AudioContext, from: F64, to: F64) {
  start = context.current_time
  var dice = random.new(1)
  noise = context.create_buffer(1, noise_rate, noise_rate)
  noise.copy_to_channel(List.filled_by(noise_rate, _ => F32(dice.float() * 2.0 - 1.0)), 0)
  source = AudioBufferSourceNode(context, buffer: noise)
  filter = BiquadFilterNode(context, type: :lowpass)
  filter.frequency.set_value_at_time(from, start)
  filter.frequency.exponential_ramp_to_value_at_time(to, start + rush_seconds * 0.7)
  source.connect(filter)
  filter.connect(swell(context, 0.22, start, start + 0.25, start + rush_seconds))
  source.start(start)
}

fn swell(context: AudioContext, loudness: F64, start: F64, peak: F64, end: F64) -> GainNode {
  volume = GainNode(context, gain: 0)
  volume.gain.set_value_at_time(0, start)
  volume.gain.linear_ramp_to_value_at_time(loudness, peak)
  volume.gain.exponential_ramp_to_value_at_time(0.001, end)
  volume.connect(context.destination)
  volume
}
