// A flute and a string section in a stone hall, all made from oscillators and noise.
import browser
import random
import ./tone { Tone }

// The seconds that a note takes to die away, and that the hall rings on after it.
pub const release = 0.5
pub const reverberation = 2.0

// The flute's overtones, from the fundamental up, after a zero for the constant term.
const flute_harmonics = [0.0, 1.0, 0.32, 0.13, 0.04, 0.02]

// `input` is where instruments connect, and `breath` is the noise that the flute blows.
pub data Hall { context: BaseAudioContext, input: GainNode, breath: AudioBuffer }

pub fn Hall.new(context: BaseAudioContext) -> Hall {
  input = GainNode(context)
  echo = ConvolverNode(context, buffer: noise(context, reverberation, fade: 6.0))
  walls = BiquadFilterNode(context, type: :lowpass, frequency: 3200)
  echo_level = GainNode(context, gain: 0.55)
  input.connect(context.destination)
  input.connect(echo)
  echo.connect(walls)
  walls.connect(echo_level)
  echo_level.connect(context.destination)
  Hall { context, input, breath: noise(context, 1.0) }
}

fn noise(context: BaseAudioContext, seconds: F64, fade: F64 = 0.0) -> AudioBuffer {
  size = (seconds * context.sample_rate).to_int() else panic("a sample rate is finite")
  buffer = context.create_buffer(2, size, context.sample_rate)
  var dice = random.new(1)
  for channel in 0..2 {
    samples =
      List.filled_by(size, i => (2.0 * dice.float() - 1.0) * (-fade * F64(i) / F64(size)).exp())
    buffer.copy_to_channel(Float32Array(samples.map(sample => F32(sample))), channel)
  }

  buffer
}

pub fn Hall.play(self, tone: Tone, output: GainNode) {
  seat = StereoPannerNode(@context, pan: if tone.instrument == :flute { -0.3 } else { 0.3 })
  seat.connect(output)
  match tone.instrument {
    :flute => @blow(tone).connect(seat)
    :strings => @bow(tone).connect(seat)
  }
}

fn Hall.blow(self, tone: Tone) -> GainNode {
  swell = @envelope(tone, level: 0.17, attack: 0.02, decay: 0.03)
  wave = PeriodicWave(@context, imag: flute_harmonics)
  pipe = OscillatorNode(@context, frequency: tone.frequency(), periodic_wave: wave)
  @vibrato(tone, rate: 5.2, cents: 11.0).connect(pipe.detune)
  pipe.connect(swell)
  run(pipe, tone)

  // The breath is loudest as a note is tongued.
  air = AudioBufferSourceNode(@context, buffer: @breath, loop_value: true)
  lips = BiquadFilterNode(@context, type: :bandpass, frequency: 2.0 * tone.frequency(), q: 2)
  puff = GainNode(@context, gain: 0.7)
  puff.gain.set_target_at_time(0.12, tone.at, 0.05)
  air.connect(lips)
  lips.connect(puff)
  puff.connect(swell)
  run(air, tone)
  swell
}

// Three players who are slightly out of tune with each other sound like a section.
fn Hall.bow(self, tone: Tone) -> GainNode {
  swell = @envelope(tone, level: 0.18, attack: 0.045, decay: 0.07)
  body = BiquadFilterNode(@context, type: :lowpass, frequency: 900.0 + 4.0 * tone.frequency())
  body.connect(swell)
  for (cents, rate) in [(-6.0, 4.7), (0.0, 5.4), (7.0, 6.1)] {
    string = OscillatorNode(@context, type: :sawtooth, frequency: tone.frequency(), detune: cents)
    @vibrato(tone, rate: rate, cents: 9.0).connect(string.detune)
    string.connect(body)
    run(string, tone)
  }

  swell
}

// A note lets go a little early, so that a repeated pitch is heard twice.
fn Hall.envelope(self, tone: Tone, level: F64, attack: F64, decay: F64) -> GainNode {
  swell = GainNode(@context, gain: 0)
  swell.gain.set_target_at_time(level, tone.at, attack)
  swell.gain.set_target_at_time(0, tone.at + max(tone.seconds - 0.06, tone.seconds * 0.7), decay)
  swell
}

// It grows through the note, as a player's does.
fn Hall.vibrato(self, tone: Tone, rate: F64, cents: F64) -> GainNode {
  wobble = OscillatorNode(@context, frequency: rate)
  depth = GainNode(@context, gain: 0)
  depth.gain.set_target_at_time(cents, tone.at + 0.12, 0.2)
  wobble.connect(depth)
  run(wobble, tone)
  depth
}

fn run(source: AudioScheduledSourceNode, tone: Tone) {
  source.start(tone.at)
  source.stop(tone.at + tone.seconds + release)
}
