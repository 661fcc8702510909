// Decides what to do about a block, given what each error pattern would cost.

import ./costs { Costs, last_start, pattern_count, patterns, suits }
import ./layout { Block }

// One of the listed patterns, at a place in a block.
pub data Flip { index: Int, start: Int }
  where 0 <= index < pattern_count and 0 <= start <= last_start(patterns[index])

pub fn Flip.pattern(self) -> u8 { patterns[@index] }
pub fn Flip.cost(self, costs: Costs) -> i32 { costs.rows[@index][@start] }
pub fn Flip.apply(self, block: Block) -> Block { block.flipped(@pattern(), @start) }

// Returns the patch for a block whose parity fails. A tie goes to the pattern that's listed first,
// and then to the earliest start.
pub fn choose_patch(block: Block, costs: Costs) -> Flip? {
  if block.passes() { return none }

  var best = Flip { index: 0, start: 0 }, lowest = costs.rows[0][0]
  for index, pattern in patterns {
    if not suits(pattern, block) { continue }
    for start in 0..last_start(pattern) + 1 {
      if costs.rows[index][start] < lowest {
        best = Flip { index, start }
        lowest = costs.rows[index][start]
      }
    }
  }

  best
}
