// Scores the common error patterns. A pattern's cost is how much flipping its bits would add to the
// squared error between the samples and what the pulse predicts.
//
// With bits as signs a, a pulse h and residuals e, flipping bit i alone costs
// 4 * (sum of h[k] * h[k] + a[i] * sum of h[k] * e[i + k]). Each pair of flipped bits d apart adds
// 8 * a[i] * a[i + d] * sum of h[k] * h[k + d]. So every start is scored at once, in vector lanes.

part proofs/costs

import ./layout { Block, block_bits, memory, payload_bits }
import ./model
import ./pulse { Sample, Tap, max_level, max_sample, tap_count }
import ./trellis { State }

// The bits that each pattern flips, earliest lowest. These were the commonest mistakes of up to
// five bits on simulated Lorentzian, Gaussian, EPR4 and E2PR4 channels.
pub const pattern_count = 9

pub const patterns: [u8; pattern_count] = [
  0b1, 0b11, 0b101, 0b111, 0b1001, 0b1111, 0b1_0101, 0b1_1011, 0b1_1111,
]

const max_width = 5

// The last place where a pattern still lies inside a block.
pub inline fn last_start(pattern: u8) -> Int { block_bits - pattern.bit_width() }

// Whether flipping the pattern anywhere in the block leaves it passing.
pub inline fn suits(pattern: u8, block: Block) -> Bool {
  (pattern.count_ones() % 2 == 0) == block.passes()
}

pub const window_size = block_bits + memory

// A block, the samples that its bits reach, and the other bits that reach those samples.
pub data Window { samples: [Sample; window_size], before: State, block: Block, after: State }

// The window's bits in order, from the five before the block to the five after it.
pub spec fn Window.bits(self) -> [Bool] {
  opaque

  claim result.size == memory + window_size
  claim every at in 0..memory + window_size { result[at] == @bit(at) }

  range_list(0, memory + window_size).map(at => @bit(at))
}

pub spec fn Window.bit(self, at: Int) -> Bool {
  if at < memory {
    model.is_set(@before, at)
  } else if at < window_size {
    @block.bit(at - memory)
  } else {
    model.is_set(@after, at - window_size)
  }
}

pub spec fn Window.flipped(self, pattern: u8, start: Int) -> Window {
  require 0 <= start < block_bits, start <= last_start(pattern)

  Window { ..self, block: @block.flipped(pattern, start) }
}

// The squared error between the window's samples and what its bits predict.
pub spec fn Window.error(self, taps: [Tap; tap_count]) -> Int {
  model.squared_error(taps, @samples, @bits(), window_size)
}

// `rows[p][start]` is the cost of pattern p at that start, if it suits the block and lies inside
// it. `error` is the squared error with nothing flipped.
pub data Costs { error: Cost, rows: [[Cost; block_bits]; pattern_count] }

pub type Cost = i32 where -(1 << 29) <= it <= 1 << 29

// Bounds on the parts of a cost, which keep all of the arithmetic inside 32 bits.
const max_residual = max_sample + tap_count * max_level
type Sign = i32 where -1 <= it <= 1
type Residual = i32 where -max_residual <= it <= max_residual
type Overlap = i32 where -(1 << 19) <= it <= 1 << 19
type Term = i32 where -(1 << 24) <= it <= 1 << 24

// The most items in a vector, and the window's size rounded up to whole vectors.
const lanes = 16
const padded_size = payload_bits + lanes

// The window's bits, with the block's first at index `memory`.
type Signs = [Sign; memory + window_size]

// What each sample is off by, and then zeros.
type Residuals = [Residual; padded_size]

// `terms[0][i]` is the cost of flipping bit i alone, and `terms[d][i]` is what's added if bit i + d
// is flipped too.
type Terms = [[Term; padded_size]; max_width]

pub simd fn score(taps: [Tap; tap_count], window: Window) -> Costs {
  claim result.error == window.error(taps)
  claim every p in 0..pattern_count {
    every start in 0..last_start(patterns[p]) + 1 {
      if suits(patterns[p], window.block) {
        result.rows[p][start] == window.flipped(patterns[p], start).error(taps) - window.error(taps)
      }
    }
  }

  signs = signs_of(window)
  residuals = residuals_of(taps, window, signs)

  var error: i32 = 0
  for n in 0..padded_size { error += residuals[n] * residuals[n] }

  proof no_error_past_the_end(taps, window, padded_size)

  terms = terms_of(taps, window, signs, residuals)
  var rows: [[Cost; block_bits]; pattern_count] = [[0; block_bits]; pattern_count]
  for p in 0..pattern_count {
    invariant every done in 0..p {
      if suits(patterns[done], window.block) {
        every start in 0..block_bits { rows[done][start] == add_up(terms, patterns[done], start) }
      }
    }

    if not suits(patterns[p], window.block) { continue }
    for start in 0..block_bits { rows[p][start] = add_up(terms, patterns[p], start) }
  }

  prove every p in 0..pattern_count {
    every start in 0..last_start(patterns[p]) + 1 {
      add_up(terms, patterns[p], start)
        == window.flipped(patterns[p], start).error(taps) - window.error(taps)
    }
  } by {
    terms_are_the_cost(taps, window, patterns[p], start)
  }

  Costs { error, rows }
}

inline fn residuals_of(taps: [Tap; tap_count], window: Window, signs: Signs) -> Residuals {
  proved require are_signs(signs, window)
  claim are_residuals(result, taps, window)

  prove every n in 0..window_size {
    residual(taps, window.samples[n], signs, n) == window.miss(taps, n)
  }

  // The second loop overlaps the first, so that both are whole vectors.
  var residuals: Residuals = [0; padded_size]
  for n in 0..payload_bits { residuals[n] = residual(taps, window.samples[n], signs, n) }
  for n in window_size - lanes..window_size {
    residuals[n] = residual(taps, window.samples[n], signs, n)
  }

  residuals
}

inline fn terms_of(
  taps: [Tap; tap_count],
  window: Window,
  signs: Signs,
  residuals: Residuals,
) -> Terms {
  proved require are_signs(signs, window), are_residuals(residuals, taps, window)
  claim are_terms(result, taps, window, max_width)

  var terms: Terms = [[0; padded_size]; max_width]
  energy = overlap(taps, 0)
  for i in 0..block_bits {
    var matched: i32 = 0
    for k in 0..tap_count { matched += i32(taps[k]) * residuals[i + k] }
    prove 4 * (energy + signs[memory + i] * matched) == window.term(taps, 0, i)
    terms[0][i] = 4 * (energy + signs[memory + i] * matched)
  }

  for d in 1..max_width {
    shared = 8 * overlap(taps, d)
    for i in 0..payload_bits {
      invariant every at in 0..i { terms[d][at] == window.term(taps, d, at) }

      terms[d][i] = if signs[memory + i] == signs[memory + i + d] { shared } else { -shared }
    }
  }

  terms
}

inline fn residual(taps: [Tap; tap_count], sample: Sample, signs: Signs, n: Int) -> Residual {
  var left = i32(sample)
  for k in 0..tap_count { left -= i32(taps[k]) * signs[memory + n - k] }
  left
}

inline fn add_up(terms: Terms, pattern: u8, start: Int) -> Cost {
  var cost: i32 = 0
  for i in 0..max_width {
    for j in 0..max_width {
      if i <= j and (pattern >> i) & (pattern >> j) & 1 == 1 { cost += terms[j - i][start + i] }
    }
  }

  cost
}

inline fn overlap(taps: [Tap; tap_count], distance: Int) -> Overlap {
  claim if 0 <= distance < max_width { result == exact_overlap(taps, distance) }

  var total: i32 = 0
  for k in 0..tap_count - distance {
    invariant total == overlap_so_far(taps, distance, k)

    total += i32(taps[k]) * i32(taps[k + distance])
  }

  proof unfold overlap_so_far(taps, distance, tap_count - distance) 7
  total
}

inline fn signs_of(window: Window) -> Signs {
  claim are_signs(result, window)

  var signs: Signs = [0; memory + window_size]
  for i in 0..memory { signs[i] = sign((window.before >> i) & 1 == 1) }
  for i in 0..payload_bits {
    signs[memory + i] = sign(window.block.payload & (u64(1) << i) != 0)
  }

  signs[memory + payload_bits] = sign(window.block.parity)
  for i in 0..memory { signs[window_size + i] = sign((window.after >> i) & 1 == 1) }
  signs
}

inline fn sign(bit: Bool) -> Sign {
  if bit { 1 } else { -1 }
}
