// Scores the common error patterns. A pattern's cost is how much flipping its bits would add to the
// squared error between the samples and what the pulse predicts.
//
// With bits as signs a, a pulse h and residuals e, flipping bit i alone costs
// 4 * (sum of h[k] * h[k] + a[i] * sum of h[k] * e[i + k]). Each pair of flipped bits d apart adds
// 8 * a[i] * a[i + d] * sum of h[k] * h[k + d]. So every start is scored at once, in vector lanes.

import ./layout { Block, block_bits, memory, payload_bits }
import ./pulse { Sample, Tap, tap_count }
import ./trellis { State }

// The bits that each pattern flips, earliest lowest. These were the commonest mistakes of up to
// five bits on simulated Lorentzian, Gaussian, EPR4 and E2PR4 channels.
pub const pattern_count = 9

pub const patterns: [u8; pattern_count] = [
  0b1, 0b11, 0b101, 0b111, 0b1001, 0b1111, 0b1_0101, 0b1_1011, 0b1_1111,
]

const max_width = 5

// The last place where a pattern still lies inside a block.
pub inline fn last_start(pattern: u8) -> Int { block_bits - pattern.bit_width() }

// Whether flipping the pattern anywhere in the block leaves it passing.
pub inline fn suits(pattern: u8, block: Block) -> Bool {
  (pattern.count_ones() % 2 == 0) == block.passes()
}

pub const window_size = block_bits + memory

// A block, the samples that its bits reach, and the other bits that reach those samples.
pub data Window { samples: [Sample; window_size], before: State, block: Block, after: State }

// `rows[p][start]` is the cost of pattern p at that start, if it suits the block and lies inside
// it. `error` is the squared error with nothing flipped.
pub data Costs { error: i32, rows: [[i32; block_bits]; pattern_count] }

pub simd fn score(taps: [Tap; tap_count], window: Window) -> Costs {
  var signs = [i32(0); memory + window_size]
  for i in 0..memory { signs[i] = sign((window.before >> i) & 1 == 1) }
  for i in 0..block_bits { signs[memory + i] = sign(window.block.bit(i)) }
  for i in 0..memory { signs[window_size + i] = sign((window.after >> i) & 1 == 1) }

  var residuals = [i32(0); window_size], error: i32 = 0
  for n in 0..window_size {
    var residual = i32(window.samples[n])
    for k in 0..tap_count { residual -= i32(taps[k]) * signs[memory + n - k] }
    residuals[n] = residual
    error += residual * residual
  }

  var overlaps = [i32(0); max_width]
  for d in 0..max_width {
    for k in 0..tap_count - d { overlaps[d] += i32(taps[k]) * i32(taps[k + d]) }
  }

  var singles = [i32(0); window_size]
  for i in 0..block_bits {
    var matched: i32 = 0
    for k in 0..tap_count { matched += i32(taps[k]) * residuals[i + k] }
    singles[i] = 4 * (overlaps[0] + signs[memory + i] * matched)
  }

  var rows = [[i32(0); block_bits]; pattern_count]
  for p, pattern in patterns {
    if not suits(pattern, window.block) { continue }
    for start in 0..block_bits {
      var cost: i32 = 0
      for i in 0..max_width {
        if (pattern >> i) & 1 == 0 { continue }
        cost += singles[start + i]
        for j in 0..i {
          if (pattern >> j) & 1 == 1 {
            cost += 8 * overlaps[i - j] * signs[memory + start + i] * signs[memory + start + j]
          }
        }
      }

      rows[p][start] = cost
    }
  }

  Costs { error, rows }
}

inline fn sign(bit: Bool) -> i32 {
  if bit { 1 } else { -1 }
}
