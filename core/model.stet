// What it means for bits to explain samples. Claims are stated in these terms, and none of it runs.
//
// A list of bits starts five bits before the first sample, since those bits reach it too.

import ./layout { memory }
import ./pulse { Sample, Tap, tap_count }

pub spec fn is_set(bits: u8, i: Int) -> Bool { 0 <= i < 8 and (bits >> i) & 1 == 1 }

pub spec fn sign_at(bits: [Bool], at: Int) -> Int {
  if 0 <= at < bits.size and bits[at] { 1 } else { -1 }
}

// What the pulse predicts for sample n.
pub spec fn level(taps: [Tap; tap_count], bits: [Bool], n: Int) -> Int {
  at = memory + n
  taps[0] * sign_at(bits, at)
    + taps[1] * sign_at(bits, at - 1)
    + taps[2] * sign_at(bits, at - 2)
    + taps[3] * sign_at(bits, at - 3)
    + taps[4] * sign_at(bits, at - 4)
    + taps[5] * sign_at(bits, at - 5)
}

// How far sample n is from that.
pub spec fn miss(taps: [Tap; tap_count], samples: [Sample], bits: [Bool], n: Int) -> Int {
  opaque
  if 0 <= n < samples.size { samples[n] - level(taps, bits, n) } else { 0 }
}

pub spec fn square(value: Int) -> Int { value * value }

// The squared error of the first `count` samples.
pub spec fn squared_error(
  taps: [Tap; tap_count],
  samples: [Sample],
  bits: [Bool],
  count: Int,
) -> Int {
  decreases count

  if count <= 0 { return 0 }
  squared_error(taps, samples, bits, count - 1) + square(miss(taps, samples, bits, count - 1))
}

// Any bits at all, of any length. Those that are missing count as zeros.
pub spec data Reading { bits: List<Bool> }

// The preamble ends in five zeros.
pub spec fn follows_preamble(bits: [Bool]) -> Bool {
  every at in 0..memory { sign_at(bits, at) == -1 }
}

// There's a bit for each sample, and no other bits after the preamble have less squared error.
pub spec fn is_best(taps: [Tap; tap_count], samples: [Sample], bits: [Bool]) -> Bool {
  opaque
  bits.size == memory + samples.size and follows_preamble(bits) and every other: Reading {
    if follows_preamble(other.bits) {
      squared_error(taps, samples, bits, samples.size)
        <= squared_error(taps, samples, other.bits, samples.size)
    }
  }
}
