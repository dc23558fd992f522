// Plays noises through Web Audio.
import browser
import random
import ./play/noises { Noise }

const silence = 0.001

data Speaker { context: AudioContext, input: AudioNode, hiss: AudioBuffer }

var speaker: Speaker? = none
pub var is_muted = false

pub fn toggle_mute() { @is_muted = not @is_muted }

// A browser allows sound only once a key or a mouse button has gone down, or a finger has lifted.
pub action wake() {
  overlap if running

  if @speaker is none and window.supports("AudioContext") { @speaker = build() }
  context = @speaker?.context else return

  // If it's refused, the page is silent until the next press.
  if context.state != :running {
    await context.resume() catch _ {}
  }
}

// The compressor keeps a cartload of jets from being deafening.
fn build() -> Speaker {
  context = AudioContext()
  input = DynamicsCompressorNode(context)
  input.connect(context.destination)
  hiss = AudioBuffer(length: 44100, sample_rate: 44100)
  var rng = random.new(1)
  hiss.copy_to_channel(List.filled_by(44100, _ => F32(rng.float() * 2.0 - 1.0)), 0)
  Speaker { context, input, hiss }
}

pub fn play(noises: [Noise]) {
  if @speaker is some(awake) and not @is_muted and awake.context.state == :running {
    for noise in noises { awake.start(noise) }
  }
}

fn Speaker.start(self, noise: Noise) {
  begin = @context.current_time + noise.delay
  end = begin + noise.seconds
  volume = GainNode(@context, gain: 0)
  volume.gain.set_value_at_time(silence, begin)
  volume.gain.linear_ramp_to_value_at_time(noise.volume, begin + 0.006)
  volume.gain.exponential_ramp_to_value_at_time(silence, end)
  volume.connect(@input)

  pitch = match noise.voice {
    :tone => @start_tone(volume, begin, end)
    :hiss => @start_hiss(volume, begin, end)
  }

  pitch.set_value_at_time(noise.from, begin)
  pitch.exponential_ramp_to_value_at_time(noise.to, end)
}

fn Speaker.start_tone(self, volume: GainNode, begin: F64, end: F64) -> AudioParam {
  source = OscillatorNode(@context)
  source.connect(volume)
  source.start(begin)
  source.stop(end)
  source.frequency
}

fn Speaker.start_hiss(self, volume: GainNode, begin: F64, end: F64) -> AudioParam {
  source = AudioBufferSourceNode(@context, buffer: @hiss)
  filter = BiquadFilterNode(@context, type: :bandpass, q: 1.4)
  source.connect(filter)
  filter.connect(volume)
  source.start(begin)
  source.stop(end)
  filter.frequency
}
