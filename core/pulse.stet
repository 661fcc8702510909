// Learns the pulse from the preamble, and scales samples to the range that the detector works in.

part proofs/rounding, proofs/sliding

import ./layout { block_bits, memory, preamble_bits, preamble_frames }
import ./model
import ./sums { squares_of, sums_are_bounded, sums_slide, total_of }

pub const tap_count = memory + 1

// The preamble's first few samples depend on bits before the strip, so they aren't used.
pub const training_size = preamble_bits - memory

// After scaling, the pulse swings at most this far to either side of zero, and usually nearly as
// far.
pub const max_level = 256

// Scaled samples are clipped here, well beyond any level, so that one spike can't outweigh a block.
pub const max_sample = 2 * max_level

pub type Tap = i16 where -max_level <= it <= max_level
pub type Taps = [Tap; tap_count] where it.sum(tap => Int(tap).abs()) <= max_level
pub type Sample = i16 where -max_sample <= it <= max_sample

// A block's worth of samples, as they came from the head.
pub type Frame = [i16; block_bits]

// What was learned, in the units of the caller's samples. A one adds `taps[k]` to the sample k
// places later, and a zero subtracts it. `noise` is the root mean square of what that leaves
// unexplained.
pub data Pulse { taps: [F64; tap_count], offset: F64, noise: F64 }

// Sums over the preamble's samples so far. Divided by `training_size`, `total` is the offset and
// `correlations` are the taps that fit with the least squared error.
pub type Training {
  pub readonly frames: Size = 0,
  total: Sum = 0,
  squares: Int = 0,
  correlations: [Sum; tap_count] = [0; tap_count],
  past: ProofOnly<List<i16>> = proof_only([]),
}
  claim @frames <= preamble_frames
  claim sums_fit(@total, @squares, @correlations, @frames * block_bits)
  // Whether samples were added or slid in, the sums are the same.
  claim @past.size == max(@frames * block_bits - memory, 0)
  claim are_sums_of(@past, @total, @squares, @correlations)

// The samples that the sums are over. The preamble's first five aren't among them.
pub spec fn Training.samples(self) -> [i16] { @past }

const max_raw = 1 << 15
type Sum = i32 where -preamble_bits * max_raw <= it <= preamble_bits * max_raw

spec fn sums_fit(total: Int, squares: Int, correlations: [Sum; tap_count], count: Int) -> Bool {
  total.abs() <= count * max_raw
    and 0 <= squares <= count * max_raw * max_raw
    and every sum in correlations { sum.abs() <= count * max_raw }
}

pub fn Training.new() -> Training { Training {} }

pub fn Training.is_complete(self) -> Bool { @frames == preamble_frames }

pub fn Training.add(edit self, frame: Frame) {
  require not @is_complete()
  claim @frames == old @frames + 1
  claim @samples() == (old self).samples() + frame[if old @frames == 0 { memory } else { 0 }..]

  spec first = if @frames == 0 { memory } else { 0 }
  for i, sample in frame {
    // Each sum is bounded by the number of samples so far.
    invariant sums_fit(@total, @squares, @correlations, @frames * block_bits + i)
    invariant are_sums_of(@past + frame[min(first, i)..i], @total, @squares, @correlations)

    at = @frames * block_bits + i
    if at < memory { continue }

    value = i32(sample)
    @total += value
    @squares += value * value
    for k in 0..tap_count {
      @correlations[k] += if layout.preamble[at - k] { value } else { -value }
    }
  }

  @past = proof_only(@past + frame[first..])
  @frames += 1
}

// What a preamble's worth of zeros comes to.
pub fn Training.of_silence() -> Training {
  claim result.is_complete() and every sample in result.samples() { sample == 0 }

  spec zeros = List.filled(training_size, i16(0))
  Training { frames: preamble_frames, past: proof_only(zeros) }
}

// Moves the preamble's start one sample on, for a sixth of the products that training anew would
// take. The first of these samples is the one that's left behind, and the last is the new one.
pub simd fn Training.slide(edit self, samples: [i16]) {
  proved require @is_complete() and samples.size == training_size + 1
  proved require @samples() == samples[..training_size]
  claim @is_complete() and @samples() == samples[1..]

  proof sums_slide(samples, 0, training_size)
  proof correlations_slide(samples)
  proof sums_are_bounded(samples[1..])
  (leaving, entering) = (i32(samples[0]), i32(samples[training_size]))
  @total += entering - leaving
  @squares += entering * entering - leaving * leaving

  // Each tap now pairs samples and bits as the next one did, except at the two ends. The bits there
  // are among the zeros that the preamble starts and ends with.
  for k in 0..memory { @correlations[k] = @correlations[k + 1] + leaving - entering }

  var last: i32 = 0
  for n in 0..training_size {
    invariant last == correlation(samples[1..n + 1], memory)

    // Without this step, the proof takes a long search.
    proof signs_are_the_preambles(n)
    last += i32(samples[n + 1]) * i32(preamble_signs[n])
  }

  @correlations[memory] = last
  @past = proof_only(samples[1..])
}

const preamble_signs: [i16; preamble_bits] = make_preamble_signs()

fn make_preamble_signs() -> [i16; preamble_bits] {
  var signs: [i16; preamble_bits] = [0; preamble_bits]
  for at, bit in layout.preamble {
    signs[at] = if bit { 1 } else { -1 }
  }

  signs
}

// The samples' variance, and the powers of the signal and the noise that make it up, each
// multiplied by the square of `training_size`.
pub fn Training.variance(self) -> Int { training_size * @squares - Int(@total) * @total }
fn Training.signal(self) -> Int { @correlations.sum(sum => Int(sum) * sum) }
pub fn Training.noise(self) -> Int { @variance() - @signal() }

// A blank, misplaced or foreign strip would still fit some pulse, and then be read as nonsense.
pub fn Training.found_preamble(self) -> Bool { @signal() > @noise() }

pub fn Training.pulse(self) -> Pulse {
  var taps = [0.0; tap_count]
  for k, sum in @correlations { taps[k] = F64(sum) / F64(training_size) }
  Pulse {
    taps,
    offset: F64(@total) / F64(training_size),
    noise: F64(@noise()).sqrt() / F64(training_size),
  }
}

// The squared error that the pulse and offset leave on a sample at this place in the preamble. It's
// multiplied by the square of `training_size`.
pub fn Training.squared_miss(self, sample: i16, at: Int) -> Int {
  require memory <= at < preamble_bits
  claim 0 <= result <= 1 << 53  // So a few of them can't overflow.

  var miss = Int(sample) * training_size - @total
  for k, sum in @correlations {
    miss -= if layout.preamble[at - k] { sum } else { -sum }
  }

  miss * miss
}

// Whether the pulse and offset give exactly this sample for the last six bits, earliest lowest.
pub inline fn Training.explains(self, sample: i16, bits: u8) -> Bool {
  var level = Int(@total)
  for k in 0..tap_count {
    level += if (bits >> (memory - k)) & 1 == 1 { @correlations[k] } else { -@correlations[k] }
  }

  level == Int(sample) * training_size
}

// The pulse in the detector's units, and how to bring samples into them.
pub type Scale { pub readonly taps: Taps, total: Sum, factor: Factor }

// Stands for `gain / 2^shift`.
data Factor { gain: Gain, shift: Shift }

const max_gain = 64
const max_shift = 30
type Gain = i32 where max_gain / 2 < it <= max_gain
type Shift = Int where 0 <= it <= max_shift

// Multiplies by the largest factor at which the pulse fits, and rounds well.
pub fn Training.scale(self) -> Scale {
  claim result.total == @total and rounds_well(result.taps, @correlations, result.factor)

  for shift in 0..max_shift + 1 {
    for gain in reverse max_gain / 2 + 1..max_gain + 1 {
      factor = Factor { gain: i32(gain), shift }
      if fitted(@correlations, factor) is some(taps) {
        return Scale { taps, total: @total, factor }
      }
    }
  }

  panic("the smallest factor fits any pulse")
}

// Rounding mustn't move any level by as much as one and a half. A clean sample is then within one
// of its own level, and since levels differ by even numbers, it's no nearer to any other. Otherwise
// a wrong reading of bits that repeat could gain a little on every sample, and win in the end.
fn fitted(correlations: [Sum; tap_count], factor: Factor) -> Taps? {
  claim if result is some(taps) { rounds_well(taps, correlations, factor) }

  var taps: [Tap; tap_count] = [0; tap_count], moved = 0
  for k, sum in correlations {
    taps[k] = try Tap.of((sum * factor.gain + half(factor.shift)) >> factor.shift)
  }

  for k, sum in correlations {
    invariant moved == rounding_error(taps, correlations, factor, k)

    moved += (Int(taps[k]) * (1 << factor.shift) - sum * factor.gain).abs()
  }

  if 2 * moved < 3 << factor.shift { Taps.of(taps) } else { none }
}

spec fn rounds_well(taps: Taps, correlations: [Sum; tap_count], factor: Factor) -> Bool {
  2 * rounding_error(taps, correlations, factor, tap_count) < 3 * (1 << factor.shift)
}

// How far the first `count` taps were moved in all, times `2^shift`.
spec fn rounding_error(
  taps: [Tap; tap_count],
  correlations: [Sum; tap_count],
  factor: Factor,
  count: Int,
) -> Int {
  require count <= tap_count
  decreases count

  if count <= 0 { return 0 }
  error = taps[count - 1] * (1 << factor.shift) - correlations[count - 1] * factor.gain
  rounding_error(taps, correlations, factor, count - 1) + max(error, -error)
}

// Adding this before a shift makes it round to the nearest.
inline fn half(shift: Shift) -> i32 { (i32(1) << shift) >> 1 }

// Whether `rounded` is the whole number nearest to `exact / 2^shift`. A tie goes up.
spec fn is_nearest(rounded: Int, exact: Int, shift: Shift) -> Bool {
  -(1 << shift) < 2 * ((rounded << shift) - exact) <= 1 << shift
}

// Whether `scaled` is the nearest to what's left of a sample without the offset, or is clipped on
// its way there.
spec fn Scale.gives(self, sample: i16, scaled: Sample) -> Bool {
  (exact, shift) = ((sample * training_size - @total) * @factor.gain, @factor.shift)
  is_nearest(scaled, exact, shift)
    or (scaled == max_sample and exact > max_sample << shift)
    or (scaled == -max_sample and exact < -max_sample << shift)
}

// What `apply` multiplies a sample by, once the offset is taken away.
pub fn Scale.ratio(self) -> F64 { F64(training_size * @factor.gain) / F64(1 << @factor.shift) }

// Whether a power in scaled units is more than one as `Training` gives it, with no rounding.
pub spec fn Scale.exceeds(self, scaled: Int, power: Int) -> Bool {
  scaled * (1 << (2 * @factor.shift)) > power * @factor.gain * @factor.gain
}

// Brings a power as `Training` gives it into scaled units, rounding down.
pub fn Scale.power(self, power: Int) -> i128 {
  claim every scaled: Int { (scaled > result) == @exceeds(scaled, power) }

  (i128(power) * (@factor.gain * @factor.gain)) >> (2 * @factor.shift)
}

pub simd fn Scale.apply(self, frame: Frame) -> [Sample; block_bits] {
  claim every i in 0..block_bits { @gives(frame[i], result[i]) }

  Factor { gain, shift } = @factor
  (slope, bias) = (training_size * gain, half(shift) - @total * gain)
  var scaled: [Sample; block_bits] = [0; block_bits]
  for i in 0..block_bits {
    scaled[i] = i16(((i32(frame[i]) * slope + bias) >> shift).clamp(-max_sample, max_sample))
  }

  scaled
}
