// A slow and obvious account of what a pattern costs and what's flat, and windows to try it on.

import random
import ./costs { Window }
import ./layout { Block }
import ./pulse { Sample, Tap }

// The window's 75 bits in order. The block starts at 5.
pub fn bits_of(window: Window) -> List<Bool> {
  unpack(window.before, 5)
    + unpack(window.block.payload, 64)
    + [window.block.parity]
    + unpack(window.after, 5)
}

fn unpack(word: u64, count: Size) -> List<Bool> {
  List.filled_by(count, at => (word >> at) % 2 == 1)
}

// Flips a pattern at a place in the block.
pub fn flipped(take bits: List<Bool>, pattern: u8, start: Int) -> List<Bool> {
  for at, is_set in unpack(pattern, 5) {
    if is_set { bits[5 + start + at] = not bits[5 + start + at] }
  }

  bits
}

fn level(taps: [Tap], bits: [Bool], n: Int) -> Int {
  var total = 0
  for k, tap in taps {
    total += if bits[5 + n - k] { tap } else { -tap }
  }

  total
}

pub fn squared_error(taps: [Tap], samples: [Sample], bits: [Bool]) -> Int {
  var total = 0
  for n, sample in samples { total += (sample - level(taps, bits, n)).pow(2) }
  total
}

// Any pulse and any bits. The samples fit the bits exactly, roughly or not at all.
pub fn any_window(seed: Int) -> ([Tap; 6], Window) {
  var rng = random.new(seed), taps: [Tap; 6] = [0; 6]
  largest = [1, 40, 40, 256][rng.below(4)]
  for edit tap in taps { tap = i16(rng.between(-largest, largest)) }

  block = Block { payload: rng.next(), parity: rng.chance(0.5) }
  var window = Window {
    samples: [0; 70],
    before: u8(rng.below(32)),
    block,
    after: u8(rng.below(32)),
  }

  bits = bits_of(window)
  noise = [0, 30, 60, 2000][rng.below(4)]
  for n in 0..70 {
    window.samples[n] = i16((level(taps, bits, n) + rng.between(-noise, noise)).clamp(-512, 512))
  }

  (taps, window)
}

pub fn has_even_block(bits: [Bool]) -> Bool { bits[5..70].count(bit => bit) % 2 == 0 }

// Every way to flip one of the patterns inside the block that leaves its parity even.
pub fn even_readings(bits: [Bool], patterns: [u8]) -> List<List<Bool>> {
  var readings = List<List<Bool>>()
  for pattern in patterns {
    for start in 0..=65 - pattern.bit_width() { readings.push(flipped(copy bits, pattern, start)) }
  }

  readings.filter(reading => has_even_block(reading))
}

// The samples' variance about their own mean.
pub fn variance(samples: [i16]) -> F64 {
  mean = F64(samples.sum(sample => Int(sample))) / F64(samples.size)
  samples.sum(sample => (F64(sample) - mean).powi(2)) / F64(samples.size)
}

// Whether one of a block's own samples is in a flat stretch. The samples are a whole strip's.
pub fn is_flat(samples: [i16], block: Int) -> Bool {
  (first, limit) = (325 + 65 * block, variance(samples[5..325]) / 8.0)
  for start in max(first - 31, 325)..first + 65 {
    if variance(samples[start..start + 32]) < limit { return true }
  }

  false
}

// Whether 64 of the samples that a strip's pulse is learned from are a dropout.
pub fn has_preamble_dropout(samples: [i16]) -> Bool {
  limit = variance(samples[5..325]) / 8.0
  for start in 5..=325 - 64 {
    if variance(samples[start..start + 64]) < limit { return true }
  }

  false
}
