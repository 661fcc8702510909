// A simulated read head, for trying the reader without hardware.

pub module

import random

// How a head smears the bits. Sample n is the offset, plus Gaussian noise, plus taps[k] for each k
// where bit n - k is a one, minus taps[k] where it's a zero. The strip is all zeros before it
// starts.
pub data Channel { taps: List<F64>, offset: F64 = 0.0, noise: F64 = 0.0 }

// The classic model of a longitudinal recording, where each change of direction makes a Lorentzian
// peak. `density` is how many bits fit in the peak's width at half its height. The pulse is cut to
// its middle six samples.
pub fn Channel.lorentzian(density: F64, snr_db: F64) -> Channel {
  require density > 0.0

  with_snr(List.filled_by(6, k => peak(F64(k - 2), density) - peak(F64(k - 3), density)), snr_db)
}

fn peak(time: F64, width: F64) -> F64 { 1.0 / (1.0 + (2.0 * time / width).powi(2)) }

// A plain blur, as in perpendicular recording. `width` is its standard deviation, in bits.
pub fn Channel.gaussian(width: F64, snr_db: F64) -> Channel {
  require width > 0.0

  with_snr(List.filled_by(6, k => (-0.5 * (F64(k - 2) / width).powi(2)).exp()), snr_db)
}

// The root mean square of a preset's signal, which leaves room for noise in a 16-bit sample.
const signal_level = 4000.0

fn with_snr(shape: [F64], snr_db: F64) -> Channel {
  gain = signal_level / shape.sum(tap => tap * tap).sqrt()
  Channel { taps: shape.map(tap => tap * gain), noise: signal_level / 10.0.pow(snr_db / 20.0) }
}

// A head that's partway along a strip. The same seed gives the same noise.
pub type Head { channel: Channel, signs: List<F64>, rng: random.Rng }
  where signs.size == channel.taps.size

pub fn Head.new(take channel: Channel, seed: Int) -> Head {
  Head { signs: List.filled(channel.taps.size, -1.0), channel, rng: random.new(seed) }
}

// Passes over the next bits, and returns a sample for each. Like a real converter, it saturates at
// the ends of its range.
pub fn Head.read(edit self, bits: [Bool]) -> List<i16> {
  var samples = List<i16>()
  for bit in bits {
    @signs.insert(0, if bit { 1.0 } else { -1.0 })
    _ = @signs.pop()

    var level = @channel.offset + @channel.noise * @rng.normal()
    for k, tap in @channel.taps { level += tap * @signs[k] }
    samples.push(i16(level.round().to_int_clamped(i16.min_value(), i16.max_value())))
  }

  samples
}

// Returns the samples of a whole strip.
pub fn Channel.read(self, bits: [Bool], seed: Int = 0) -> List<i16> {
  var head = Head.new(self, seed)
  head.read(bits)
}
