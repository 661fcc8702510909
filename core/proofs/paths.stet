// Why the path with the lowest score has the least squared error, however many hops it has taken.

part of trellis

// Scores are this many times the squared error.
const weight = spacing * spacing

spec fn slot_sign(state: Int, slot: Int) -> Int {
  opaque

  require 0 <= state < states, 0 <= slot < memory
  claim result == 1 or result == -1

  if (state >> slot) & 1 == 1 { 1 } else { -1 }
}

// What a state's five bits add to a level, when the newest is in this slot.
spec fn recent_level(taps: Taps, slot: Slot, state: Int) -> Int {
  require 0 <= state < states

  taps[0] * slot_sign(state, slot)
    + taps[1] * slot_sign(state, (slot + 4) % memory)
    + taps[2] * slot_sign(state, (slot + 3) % memory)
    + taps[3] * slot_sign(state, (slot + 2) % memory)
    + taps[4] * slot_sign(state, (slot + 1) % memory)
}

spec fn is_level(levels: Levels, taps: Taps, slot: Int, state: Int) -> Bool {
  require 0 <= slot < memory, 0 <= state < states

  (recent, oldest) = (recent_level(taps, slot, state), taps[memory] * slot_sign(state, slot))
  levels.same[state] == spacing * (recent + oldest)
    and levels.changed[state] == spacing * (recent - oldest)
}

spec fn are_levels(levels: [Levels; memory], taps: Taps) -> Bool {
  opaque
  every slot in 0..memory {
    every state in 0..states { is_level(levels[slot], taps, slot, state) }
  }
}

// The sign in a slot of a path's state, some steps into the hop that starts at sample `at`.
spec fn path_sign(bits: [Bool], at: Int, steps: Int, slot: Int) -> Int {
  model.sign_at(bits, at + slot + if slot < steps { memory } else { 0 })
}

// That whole state.
spec fn state_at(bits: [Bool], at: Int, steps: Int) -> State {
  opaque

  claim every slot in 0..memory { slot_sign(result, slot) == path_sign(bits, at, steps, slot) }

  packed(
    path_sign(bits, at, steps, 0) > 0,
    path_sign(bits, at, steps, 1) > 0,
    path_sign(bits, at, steps, 2) > 0,
    path_sign(bits, at, steps, 3) > 0,
    path_sign(bits, at, steps, 4) > 0,
  )
}

spec fn packed(a: Bool, b: Bool, c: Bool, d: Bool, e: Bool) -> State {
  claim (slot_sign(result, 0) > 0) == a,
    (slot_sign(result, 1) > 0) == b,
    (slot_sign(result, 2) > 0) == c,
    (slot_sign(result, 3) > 0) == d,
    (slot_sign(result, 4) > 0) == e

  u8(Int(a) + 2 * Int(b) + 4 * Int(c) + 8 * Int(d) + 16 * Int(e))
}

// `can_reach`, in terms of signs.
proof fn later_slots_agree(from: State, to: State, steps: Int) {
  require 0 <= steps <= memory
  claim can_reach(from, to, steps)
    == every slot in steps..memory { slot_sign(from, slot) == slot_sign(to, slot) }
}

proof fn signs_fix_a_state(a: State, b: State) {
  require every slot in 0..memory { slot_sign(a, slot) == slot_sign(b, slot) }
  claim a == b
}

spec fn Past.error(self, bits: [Bool], count: Int) -> Int {
  model.squared_error(@taps, @samples, bits, count)
}

// Whether a hop reads the pulse's levels, and the five samples from `at` on.
spec fn Stretch.is_at(self, past: Past, at: Int) -> Bool {
  are_levels(@levels, past.taps)
    and 0 <= at
    and at + memory <= past.samples.size
    and every slot in 0..memory {
      @spaced[@index * memory + slot] == spacing * past.samples[at + slot]
    }
}

proof fn a_step_costs_its_miss(past: Past, stretch: Stretch, bits: [Bool], at: Int, slot: Slot) {
  require stretch.is_at(past, at)

  spec is_changed = model.sign_at(bits, at + slot) != model.sign_at(bits, at + slot + memory)
  claim step_cost(
    stretch.levels[slot],
    stretch.spaced[stretch.index * memory + slot],
    state_at(bits, at, slot + 1),
    is_changed,
  ) == weight * model.square(model.miss(past.taps, past.samples, bits, at + slot))

  (state, levels) = (state_at(bits, at, slot + 1), stretch.levels[slot])
  prove is_level(levels, past.taps, slot, state)
  prove recent_level(past.taps, slot, state) + past.taps[memory] * model.sign_at(bits, at + slot)
    == model.level(past.taps, bits, at + slot)

  prove spacing * model.level(past.taps, bits, at + slot)
    == if is_changed { levels.changed[state] } else { levels.same[state] }
}

// The cost of the way between a path's states is the squared error of its bits there.
proof fn a_hop_costs_its_error(past: Past, stretch: Stretch, bits: [Bool], at: Int, steps: Int) {
  require stretch.is_at(past, at), 0 <= steps <= memory
  claim stretch.cost(state_at(bits, at, 0), state_at(bits, at, steps), steps)
    == weight * (past.error(bits, at + steps) - past.error(bits, at))
  decreases steps

  if steps == 0 { return }
  slot = steps - 1
  (from, to) = (state_at(bits, at, 0), state_at(bits, at, steps))
  is_changed = model.sign_at(bits, at + slot) != model.sign_at(bits, at + slot + memory)
  prove is_changed == not can_reach(from, to, slot) by { later_slots_agree(from, to, slot) }
  signs_fix_a_state(state_at(bits, at, slot), if is_changed { u8(partner(to, slot)) } else { to })
  a_hop_costs_its_error(past, stretch, bits, at, slot)
  a_step_costs_its_miss(past, stretch, bits, at, slot)
}

spec fn bits_of(state: State) -> [Bool] {
  opaque

  claim result.size == memory
    and every slot in 0..memory { model.sign_at(result, slot) == slot_sign(state, slot) }

  [
    slot_sign(state, 0) > 0,
    slot_sign(state, 1) > 0,
    slot_sign(state, 2) > 0,
    slot_sign(state, 3) > 0,
    slot_sign(state, 4) > 0,
  ]
}

// The bits of the path that ends in this state, found by following the origins of every hop.
spec fn survivor(origins: [Origins], state: State) -> [Bool] {
  claim result.size == memory * origins.size + memory
  claim every slot in 0..memory {
    model.sign_at(result, memory * origins.size + slot) == slot_sign(state, slot)
  }

  decreases origins.size

  last = origins.last() else return bits_of(state)
  survivor(origins[..origins.size - 1], last[state]) + bits_of(state)
}

// Whether a score is the squared error of its state's survivor, which starts after the preamble.
spec fn Past.is_met(self, scores: Scores, state: State) -> Bool {
  opaque
  bits = survivor(@origins, state)
  model.follows_preamble(bits)
    and unlabeled(scores[state]) + @dropped == weight * @error(bits, memory * @origins.size)
}

// Whether these bits have at least the error that's scored for the state that they're in.
spec fn Past.is_bounded(self, scores: Scores, bits: [Bool]) -> Bool {
  opaque
  count = memory * @origins.size
  not model.follows_preamble(bits)
    or unlabeled(scores[state_at(bits, count, 0)]) + @dropped <= weight * @error(bits, count)
}

// The heart of the Viterbi algorithm: each score is the least error of any path to its state.
// Before the first hop, only state 0 has a path, and the others are too far behind to win.
spec fn Past.gives(self, scores: Scores) -> Bool {
  opaque
  (every other: model.Reading { @is_bounded(scores, other.bits) }) and every state: State {
    if @origins.is_empty() and state != 0 {
      unlabeled(scores[state]) > unlabeled(scores[0]) + memory * max_cost
    } else {
      @is_met(scores, state)
    }
  }
}

// Whether these are the origins of the last frame, or of the one before it, if there was one.
spec fn Past.has_frame(self, frame: [Origins; hops_per_frame], age: Int) -> Bool {
  require age >= 1

  first = @origins.size - age * hops_per_frame
  first < 0 or every index in 0..hops_per_frame { @origins[first + index] == frame[index] }
}

proof fn nothing_gives_the_start(past: Past, scores: Scores) {
  require past.origins.is_empty(), past.dropped == 0
  require every s in 0..states {
    scores[s] == if s == 0 { 0 } else { max_lag }
  }

  claim past.gives(scores)
}

// The error of some samples doesn't depend on the samples or bits that come after them.
proof fn only_the_start_counts(
  taps: Taps,
  samples: [Sample],
  later: [Sample],
  bits: [Bool],
  more: [Bool],
  count: Int,
) {
  require count <= samples.size, more.is_empty() or count + memory <= bits.size
  claim model.squared_error(taps, samples + later, bits + more, count)
    == model.squared_error(taps, samples, bits, count)
  decreases count

  if count <= 0 { return }
  only_the_start_counts(taps, samples, later, bits, more, count - 1)
}

proof fn later_samples_change_nothing(past: Past, later: [Sample], scores: Scores) {
  require past.gives(scores), past.samples.size == memory * past.origins.size

  spec next = Past { ..past, samples: past.samples + later }
  claim next.gives(scores)

  // The scores only speak of the earlier samples, whose squared error hasn't changed.
  unfold past.gives(scores)
  prove every other: model.Reading { next.is_bounded(scores, other.bits) } by {
    // That's so for any other bits too.
    only_the_start_counts(past.taps, past.samples, later, other.bits, [], past.samples.size)
  }

  prove every state: State {
    if past.is_met(scores, state) { next.is_met(scores, state) }
  }
}

// Whether a hop took the scores from `start` to `scores`, and these origins were kept for it.
spec fn Past.is_next(
  self,
  start: Scores,
  scores: Scores,
  stretch: Stretch,
  origins: Origins,
) -> Bool {
  @gives(start)
    and stretch.is_at(self, memory * @origins.size)
    and are_lowest(scores, start, stretch, memory)
    and every s in 0..states { origins[s] == scores[s] % states }
}

proof fn hops_extend_paths(
  past: Past,
  start: Scores,
  scores: Scores,
  stretch: Stretch,
  origins: Origins,
) {
  require past.is_next(start, scores, stretch, origins)

  spec next = Past { ..past, origins: past.origins + [origins] }
  claim next.gives(scores)

  prove every other: model.Reading { next.is_bounded(scores, other.bits) } by {
    no_path_is_missed(past, start, scores, stretch, origins, other)
  }

  prove every state: State { next.is_met(scores, state) } by {
    survivors_have_their_scores(past, start, scores, stretch, origins, state)
  }
}

proof fn no_path_is_missed(
  past: Past,
  start: Scores,
  scores: Scores,
  stretch: Stretch,
  origins: Origins,
  other: model.Reading,
) {
  require past.is_next(start, scores, stretch, origins)

  spec next = Past { ..past, origins: past.origins + [origins] }
  claim next.is_bounded(scores, other.bits)

  at = memory * past.origins.size
  (from, to) = (state_at(other.bits, at, 0), state_at(other.bits, at, memory))

  // These bits were bounded at `from`, and going on to `to` is one of the ways that the hop
  // weighed.
  later_slots_agree(from, to, memory)
  a_hop_costs_its_error(past, stretch, other.bits, at, memory)
}

proof fn survivors_have_their_scores(
  past: Past,
  start: Scores,
  scores: Scores,
  stretch: Stretch,
  origins: Origins,
  state: State,
) {
  require past.is_next(start, scores, stretch, origins)

  spec next = Past { ..past, origins: past.origins + [origins] }
  claim next.is_met(scores, state)

  (at, origin) = (memory * past.origins.size, origins[state])
  prove is_lowest(scores[state], state, start, stretch, memory) by {
    unfold are_lowest(scores, start, stretch, memory)
  }

  // The origin has a path. In the first hop it must be 0, since the others are too far behind.
  prove past.is_met(start, origin) by {
    prove unlabeled(start[origin]) <= unlabeled(start[0]) + memory * max_cost
  }

  (shorter, bits) = (survivor(past.origins, origin), survivor(next.origins, state))
  signs_fix_a_state(origin, state_at(bits, at, 0))
  signs_fix_a_state(state, state_at(bits, at, memory))
  only_the_start_counts(past.taps, past.samples, [], shorter, bits_of(state), at)
  a_hop_costs_its_error(past, stretch, bits, at, memory)
}

proof fn only_differences_matter(past: Past, scores: Scores, lowered: Scores, drop: Int) {
  require past.gives(scores),
    every s in 0..states { unlabeled(lowered[s]) == unlabeled(scores[s]) - drop }

  spec next = Past { ..past, dropped: past.dropped + drop }
  claim next.gives(lowered)
}

proof fn the_lowest_is_best(past: Past, scores: Scores, best: State) {
  require past.gives(scores), past.samples.size == memory * past.origins.size
  require every s in 0..states { unlabeled(scores[best]) <= unlabeled(scores[s]) }
  claim model.is_best(past.taps, past.samples, survivor(past.origins, best))

  unfold past.gives(scores)
}

// Each hop's origins lead from a survivor's state after it to its state before it.
proof fn origins_lead_back(origins: [Origins], last: State) {
  spec path = survivor(origins, last)
  claim state_at(path, memory * origins.size, 0) == last
  claim every hop, each in origins {
    state_at(path, memory * hop, 0) == each[state_at(path, memory * hop + memory, 0)]
  }

  decreases origins.size

  if origins.is_empty() { return }

  (earlier, origin) = (origins[..origins.size - 1], origins[origins.size - 1][last])
  origins_lead_back(earlier, origin)
}

// Whether a word has `count` of a path's bits, from `start` on, or as many as fit.
spec fn holds(word: u64, path: [Bool], start: Int, count: Int) -> Bool {
  every at in 0..min(count, 64) { has_bit(word, at) == (model.sign_at(path, start + at) > 0) }
}

proof fn signs_are_bits(state: State) {
  claim every slot in 0..memory { model.is_set(state, slot) == (slot_sign(state, slot) > 0) }
}

proof fn shifting_in(word: u64, state: State) {
  spec shifted = (word <<% memory) | u64(state)
  claim every at in 0..memory { has_bit(shifted, at) == (slot_sign(state, at) > 0) }
  claim every at in memory..64 { has_bit(shifted, at) == has_bit(word, at - memory) }
  claim (state >> (memory - 1) == 1) == (slot_sign(state, memory - 1) > 0)
}
