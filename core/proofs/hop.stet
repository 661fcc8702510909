// Why a hop keeps the scores close together, and gives each state the lowest that it can have.

part of trellis

// After some steps of a hop, states that only differ in the slots that were replaced can be reached
// from the same places, so their scores differ by no more than those steps can cost.
spec fn are_close(scores: Scores, steps: Int) -> Bool {
  require 0 <= steps <= memory

  every a in 0..states {
    every b in 0..states {
      if a >> steps == b >> steps { scores[a] <= scores[b] + steps * max_cost }
    }
  }
}

// Each new score is the lower of its two old ones, plus no more than one step can cost.
spec fn is_step(before: Scores, after: Scores, slot: Slot) -> Bool {
  every s in 0..states {
    0 <= after[s] - min(before[s], before[s ^ (1 << slot)]) <= max_cost
  }
}

proof fn steps_stay_close(before: Scores, after: Scores, slot: Slot) {
  require are_close(before, slot), is_step(before, after, slot)
  claim are_close(after, slot + 1)

  prove every a in 0..states {
    every b in 0..states {
      if a >> (slot + 1) == b >> (slot + 1) { after[a] <= after[b] + (slot + 1) * max_cost }
    }
  } by {
    partners_pair_up(a, b, slot)
  }
}

proof fn partners_pair_up(a: Int, b: Int, slot: Slot) {
  require 0 <= a < states, 0 <= b < states
  claim if a >> (slot + 1) == b >> (slot + 1) {
    (a >> slot == b >> slot and (a ^ (1 << slot)) >> slot == (b ^ (1 << slot)) >> slot)
      or ((a ^ (1 << slot)) >> slot == b >> slot and a >> slot == (b ^ (1 << slot)) >> slot)
  } by bits
}

// The levels and samples that one hop reads.
spec data Stretch { levels: [Levels; memory], spaced: SpacedFrame, index: Hop }

// The state that differs from this one in just that slot.
spec fn partner(state: Int, slot: Slot) -> Int {
  require 0 <= state < states
  claim 0 <= result < states

  state ^ (1 << slot)
}

// What a step to `state` costs, from itself or from its partner.
spec fn step_cost(levels: Levels, sample: SpacedSample, state: Int, is_changed: Bool) -> Int {
  opaque

  require 0 <= state < states
  claim result % states == 0 and 0 <= result <= max_cost

  miss = sample - if is_changed { levels.changed[state] } else { levels.same[state] }
  prove miss == spacing * (miss / spacing)
  prove miss * miss == spacing * spacing * ((miss / spacing) * (miss / spacing))
  miss * miss
}

spec fn takes_the_lower(
  before: Scores,
  after: Scores,
  slot: Slot,
  sample: SpacedSample,
  levels: Levels,
) -> Bool {
  every s in 0..states {
    after[s] == min(
      before[s] + step_cost(levels, sample, s, false),
      before[partner(s, slot)] + step_cost(levels, sample, s, true),
    )
  }
}

// Some steps only replace that many slots, so the others have to agree.
spec fn can_reach(from: Int, to: Int, steps: Int) -> Bool {
  opaque
  0 <= from < states and 0 <= to < states and 0 <= steps <= memory and from >> steps == to >> steps
}

// What the one way from one state to another costs, over a hop's first steps.
spec fn Stretch.cost(self, from: Int, to: Int, steps: Int) -> Int {
  require 0 <= from < states, 0 <= to < states, 0 <= steps <= memory
  claim result % states == 0 and 0 <= result <= steps * max_cost
  decreases steps

  if steps == 0 { return 0 }
  slot = steps - 1
  is_changed = not can_reach(from, to, slot)
  @cost(from, if is_changed { partner(to, slot) } else { to }, slot)
    + step_cost(@levels[slot], @spaced[@index * memory + slot], to, is_changed)
}

// A score without the state in its low bits.
spec fn unlabeled(score: Int) -> Int { score - score % states }

// No way to reach `to` would give a lower score, and its label names a start that gives just that.
spec fn is_lowest(score: Int, to: Int, start: Scores, stretch: Stretch, steps: Int) -> Bool {
  require 0 <= to < states, 0 <= steps <= memory, score >= 0

  origin = score % states
  can_reach(origin, to, steps)
    and unlabeled(score) == unlabeled(start[origin]) + stretch.cost(origin, to, steps)
    and every from in 0..states {
      if can_reach(from, to, steps) {
        unlabeled(score) <= unlabeled(start[from]) + stretch.cost(from, to, steps)
      }
    }
}

spec fn are_lowest(scores: Scores, start: Scores, stretch: Stretch, steps: Int) -> Bool {
  opaque

  require 0 <= steps <= memory

  every to in 0..states { is_lowest(scores[to], to, start, stretch, steps) }
}

// One more step reaches a state from just the starts that reached it or its partner, and never
// both.
proof fn one_way_in(from: Int, to: Int, slot: Slot) {
  require 0 <= from < states, 0 <= to < states
  claim can_reach(from, to, slot + 1)
    == (can_reach(from, to, slot) or can_reach(from, partner(to, slot), slot))
  claim not (can_reach(from, to, slot) and can_reach(from, partner(to, slot), slot))
}

proof fn the_lower_is_lowest(
  stayed: Int,
  moved: Int,
  score: Int,
  to: Int,
  start: Scores,
  stretch: Stretch,
  slot: Slot,
) {
  require 0 <= to < states, stayed >= 0, moved >= 0, score >= 0
  require is_lowest(stayed, to, start, stretch, slot),
    is_lowest(moved, partner(to, slot), start, stretch, slot)

  spec sample = stretch.spaced[stretch.index * memory + slot]

  require score == min(
    stayed + step_cost(stretch.levels[slot], sample, to, false),
    moved + step_cost(stretch.levels[slot], sample, to, true),
  )

  claim is_lowest(score, to, start, stretch, slot + 1)

  one_way_in(score % states, to, slot)
  prove every from in 0..states {
    if can_reach(from, to, slot + 1) {
      unlabeled(score) <= unlabeled(start[from]) + stretch.cost(from, to, slot + 1)
    }
  } by {
    one_way_in(from, to, slot)
  }
}

proof fn steps_stay_lowest(
  before: Scores,
  after: Scores,
  start: Scores,
  stretch: Stretch,
  slot: Slot,
) {
  require are_lowest(before, start, stretch, slot)
  require takes_the_lower(
    before,
    after,
    slot,
    stretch.spaced[stretch.index * memory + slot],
    stretch.levels[slot],
  )
  claim are_lowest(after, start, stretch, slot + 1)

  prove every to in 0..states { is_lowest(after[to], to, start, stretch, slot + 1) } by {
    the_lower_is_lowest(before[to], before[partner(to, slot)], after[to], to, start, stretch, slot)
  }
}
