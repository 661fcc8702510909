// Decides what to do about a block, given what each error pattern would cost.

import ./costs { Costs, last_start, pattern_count, patterns, suits }
import ./layout { Block, payload_bits }

// One of the listed patterns, at a place in a block.
pub data Flip { index: Int, start: Int }
  where 0 <= index < pattern_count and 0 <= start <= last_start(patterns[index])

pub fn Flip.pattern(self) -> u8 { patterns[@index] }
pub fn Flip.cost(self, costs: Costs) -> i32 { costs.rows[@index][@start] }
pub fn Flip.apply(self, block: Block) -> Block { block.flipped(@pattern(), @start) }

// Returns the patch for a block whose parity fails. A tie goes to the pattern that's listed first,
// and then to the earliest start.
pub fn choose_patch(block: Block, costs: Costs) -> Flip? {
  claim (result is none) == block.passes()
  claim if result is some(flip) { flip.apply(block).passes() }
  claim if result is some(flip) {
    every other: Flip {
      if other.apply(block).passes() { flip.cost(costs) <= other.cost(costs) }
    }
  }

  if block.passes() { return none }

  var best = Flip { index: 0, start: 0 }, lowest = costs.rows[0][0]
  for index, pattern in patterns {
    invariant suits(best.pattern(), block) and lowest == best.cost(costs)
    invariant none_cheaper(block, costs, lowest, index, 0)

    if not suits(pattern, block) { continue }
    for start in 0..last_start(pattern) + 1 {
      invariant suits(best.pattern(), block) and lowest == best.cost(costs)
      invariant none_cheaper(block, costs, lowest, index, start)

      if costs.rows[index][start] < lowest {
        best = Flip { index, start }
        lowest = costs.rows[index][start]
      }
    }
  }

  best
}

// No flip that the search has passed, and that suits the block, costs less than `lowest`.
spec fn none_cheaper(block: Block, costs: Costs, lowest: Int, index: Int, start: Int) -> Bool {
  every flip: Flip {
    is_passed = flip.index < index or (flip.index == index and flip.start < start)
    if is_passed and suits(flip.pattern(), block) { lowest <= flip.cost(costs) }
  }
}

// A reading is a close rival if its squared error is at most an eighth more than the winner's. The
// winner's error is about 70 times the noise's variance, so that means odds of under about 80 to 1.
// The margin comes from the block itself, and so it widens where the strip is noisier.
const margin_divisor = 8

// Returns a mask of the payload's doubtful bits: those that the patch flips, and those that a close
// rival with even parity would flip.
pub simd fn doubtful_bits(block: Block, costs: Costs, patch: Flip?) -> u64 {
  paid = if patch is some(flip) { flip.cost(costs) } else { 0 }
  limit = paid + (costs.error + paid) / margin_divisor

  var doubtful: u64 = 0
  for index, pattern in patterns {
    if not suits(pattern, block) { continue }

    var starts: u64 = 0
    for start in 0..payload_bits {
      starts |= if costs.rows[index][start] <= limit { u64(1) << start } else { 0 }
    }

    if starts == 0 { continue }
    starts &= u64.max_value() >> max(payload_bits - 1 - last_start(pattern), 0)
    for i in 0..pattern.bit_width() {
      if (pattern >> i) & 1 == 1 { doubtful |= starts <<% i }
    }
  }

  doubtful
}
