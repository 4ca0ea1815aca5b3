// The page's few sounds, which are all synthesized.
import browser
import ./saved

// A browser allows sound only after a click or a key press, so this is made for the first one.
var audio: AudioContext? = none

fn speaker() -> AudioContext? {
  if saved.is_muted or not window.supports("AudioContext") { return none }
  if @audio is none { @audio = AudioContext() }
  if @audio is some(context) and context.state == :suspended { wake(context) }
  @audio
}

// A finger's first drag doesn't count as a click, so the context may have started out suspended.
action wake(context: AudioContext) {
  restart if running

  // If it won't wake, the game just goes on in silence.
  await context.resume() catch _ { return }
}

// A volume that swells to `peak` and then dies away, already wired to the speaker.
fn envelope(context: AudioContext, start: F64, rise: F64, fall: F64, peak: F64) -> GainNode {
  volume = GainNode(context, gain: 0.0)
  volume.gain.set_value_at_time(0.0001, start)
  volume.gain.linear_ramp_to_value_at_time(peak, start + rise)
  volume.gain.exponential_ramp_to_value_at_time(0.0001, start + rise + fall)
  volume.connect(context.destination)
  volume
}

fn hiss(frequency: F64, rise: F64, fall: F64, peak: F64) {
  context = speaker() else return
  samples = Random.bytes(16000).map(byte => F32(byte) / 127.5 - 1.0)
  buffer = AudioBuffer(length: samples.size, sample_rate: 16000)
  buffer.copy_to_channel(samples, 0)
  source = AudioBufferSourceNode(context, buffer: buffer, loop_value: true)
  band = BiquadFilterNode(context, type: :bandpass, frequency: frequency)
  source.connect(band)
  band.connect(envelope(context, context.current_time, rise, fall, peak))
  source.start()
  source.stop(context.current_time + rise + fall)
}

pub fn crack() {
  hiss(F64(1400 + Random.below(1800)), rise: 0.003, fall: 0.12, peak: 0.3)
}

pub fn tide() { hiss(320.0, rise: 0.8, fall: 1.8, peak: 0.22) }

// Belugas whistle and chirp so much that whalers called them sea canaries.
pub fn whistle(calls: Int) {
  context = speaker() else return
  for i in 0..calls {
    start = context.current_time + 0.21 * F64(i)
    pitch = F64(900 + 90 * i + Random.below(500))
    voice = OscillatorNode(context)
    voice.frequency.set_value_at_time(pitch, start)
    voice.frequency.exponential_ramp_to_value_at_time(pitch * 1.7, start + 0.1)
    voice.frequency.exponential_ramp_to_value_at_time(pitch * 1.2, start + 0.3)
    voice.connect(envelope(context, start, rise: 0.05, fall: 0.35, peak: 0.05))
    voice.start(start)
    voice.stop(start + 0.4)
  }
}
