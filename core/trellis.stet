// The Viterbi algorithm, over the 32 states that the last five bits can be in.
//
// It's laid out for vectors. Bit n of the strip always sits at bit n % 5 of a state, so a step only
// pairs each state with the one that differs in that slot, and no score has to move. After five
// steps, which is called a hop, every slot has been replaced. Costs are multiples of 32, and a
// score's low five bits hold the state that its path was in when the hop began. So taking the
// smaller of two scores also records the decision, and tracing back goes five bits at a time.

part proofs/hop, proofs/paths

import ./layout { Block, block_bits, memory }
import ./pulse { Sample, Taps, max_level, max_sample }
import ./model

const states = 1 << memory
const hops_per_frame = block_bits / memory

// Five bits in a row, with the earliest lowest.
pub type State = u8 where it < states

// Samples and levels are multiplied by this, so that a squared difference leaves the low bits
// clear.
const spacing = 8

type Level = i32 where -spacing * max_level <= it <= spacing * max_level and it % spacing == 0

type SpacedSample = i32
  where -spacing * max_sample <= it <= spacing * max_sample and it % spacing == 0

type SpacedFrame = [SpacedSample; block_bits]

// The furthest that a sample can be from a level, and so the most that one step adds to a score.
const max_miss = spacing * (max_level + max_sample)
const max_cost = max_miss * max_miss

// Any state is one hop from the best, so no score is further behind than this.
const max_lag = memory * max_cost + 2 * states

type Slot = Int where 0 <= it < memory
type Hop = Int where 0 <= it < hops_per_frame
type Scores = [u32; states]

// For each state at the end of a hop, the state that its best path was in at the start.
type Origins = [State; states]

// The sample that each state expects at one step, if the new bit is the same as the one that it
// replaces, and if it isn't.
data Levels { same: [Level; states], changed: [Level; states] }

pub type Trellis {
  levels: [Levels; memory],
  scores: Scores,
  best: State,
  earlier: [Origins; hops_per_frame],
  latest: [Origins; hops_per_frame],
  past: ProofOnly<Past>,
}
  // No bits would explain all the samples so far better than the best path does.
  claim model.is_best(@taps(), @samples(), @best_path())
  // However many frames have gone by, the scores are as small as they were at the start.
  claim every score in @scores { score <= max_lag }
  claim are_levels(@levels, @past.taps)
  claim @past.samples.size == memory * @past.origins.size and @past.gives(@scores)
  claim @past.has_frame(@latest, 1) and @past.has_frame(@earlier, 2)

// What a trellis would hold if it never forgot anything, and how much it has taken off every score.
spec data Past { taps: Taps, samples: List<Sample>, origins: List<Origins>, dropped: Int }

pub spec fn Trellis.taps(self) -> Taps { @past.taps }

// Every sample that the trellis has been given.
pub spec fn Trellis.samples(self) -> [Sample] { @past.samples }

// The bits that tracing back would find, if it could go all the way to the preamble.
pub spec fn Trellis.best_path(self) -> [Bool] { survivor(@past.origins, @best) }

// Starts after the preamble, which ends in five zeros.
pub fn Trellis.new(taps: Taps) -> Trellis {
  claim result.taps() == taps and result.samples().is_empty()

  var levels = [Levels { same: [0; states], changed: [0; states] }; memory]
  for slot in 0..memory {
    invariant every done in 0..slot {
      every s in 0..states { is_level(levels[done], taps, done, s) }
    }

    for state in 0..states {
      invariant every done in 0..slot {
        every s in 0..states { is_level(levels[done], taps, done, s) }
      }

      invariant every s in 0..state { is_level(levels[slot], taps, slot, s) }

      var recent = 0
      for k in 0..memory {
        recent += taps[k] * sign_at(state, (slot + memory - k) % memory)
      }

      prove recent == recent_level(taps, slot, state)
      oldest = taps[memory] * sign_at(state, slot)
      levels[slot].same[state] = i32(spacing * (recent + oldest))
      levels[slot].changed[state] = i32(spacing * (recent - oldest))
    }
  }

  // The other states start so far behind that no path from them survives the first hop.
  var scores: Scores = [max_lag; states]
  scores[0] = 0
  unused: [Origins; hops_per_frame] = [[0; states]; hops_per_frame]
  spec past = Past { taps, samples: [], origins: [], dropped: 0 }
  proof nothing_gives_the_start(past, scores)
  proof the_lowest_is_best(past, scores, 0)
  Trellis { levels, scores, best: 0, earlier: unused, latest: unused, past: proof_only(past) }
}

fn sign_at(state: Int, slot: Slot) -> Int {
  if (state >> slot) & 1 == 1 { 1 } else { -1 }
}

// Extends every path over one more frame.
pub simd fn Trellis.advance(edit self, samples: [Sample; block_bits]) {
  claim never panics
  claim @taps() == (old self).taps() and @samples() == (old self).samples() + samples

  var spaced: SpacedFrame = [0; block_bits]
  for i in 0..block_bits { spaced[i] = spacing * i32(samples[i]) }

  spec var past = Past { ..@past, samples: @past.samples + samples }
  proof later_samples_change_nothing(@past, samples, @scores)

  @earlier = @latest
  var scores = copy @scores
  for index in 0..hops_per_frame {
    invariant every s in 0..states { scores[s] <= (index + 1) * max_lag }
    invariant index == 0 or are_close(scores, memory)
    invariant past.taps == @past.taps and past.samples == @past.samples + samples
    invariant past.origins == @past.origins + @latest[..index] and past.gives(scores)

    spec start = scores
    scores = hop(scores, index, spaced, @levels)
    for state in 0..states { @latest[index][state] = u8(scores[state] % states) }
    proof hops_extend_paths(
      past,
      start,
      scores,
      Stretch { levels: @levels, spaced, index },
      @latest[index],
    )
    spec past = Past { ..past, origins: past.origins + [@latest[index]] }
  }

  // Only differences matter, so the best score goes back to zero.
  ranked = labeled(scores)
  var lowest = ranked[0]
  for state in 0..states { lowest = min(lowest, ranked[state]) }
  for state in 0..states { @scores[state] = ranked[state] - (lowest - lowest % states) }
  @best = u8(lowest % states)

  prove every s in 0..states { lowest <= ranked[s] }
  prove lowest == ranked[@best]
  proof only_differences_matter(past, scores, @scores, unlabeled(lowest))
  @past = proof_only(Past { ..past, dropped: past.dropped + unlabeled(lowest) })
  proof the_lowest_is_best(@past, @scores, @best)
}

// Takes the five steps of one of a frame's hops.
inline fn hop(start: Scores, index: Hop, spaced: SpacedFrame, levels: [Levels; memory]) -> Scores {
  proved require every s in 0..states { start[s] <= (index + 1) * max_lag }
  claim every s in 0..states { result[s] <= (index + 2) * max_lag }
  claim are_close(result, memory)

  // Each state gets the lowest score that any five bits can give it, and says where they began.
  claim are_lowest(result, start, Stretch { levels, spaced, index }, memory)

  spec stretch = Stretch { levels, spaced, index }
  var scores = labeled(start)
  for slot in 0..memory {
    // Each step adds at most `max_cost`, which is why no score overflows.
    invariant every s in 0..states {
      scores[s] <= (index + 1) * max_lag + states + slot * max_cost
    }

    // What the hop claims of all five steps holds for those that it has taken.
    invariant are_close(scores, slot) and are_lowest(scores, start, stretch, slot)

    spec before = scores
    scores = step(scores, slot, spaced[index * memory + slot], levels[slot])
    proof steps_stay_close(before, scores, slot)
    proof steps_stay_lowest(before, scores, start, stretch, slot)
  }

  scores
}

// Puts each state's own number in the low bits of its score.
inline fn labeled(scores: Scores) -> Scores {
  claim every s in 0..states { result[s] == scores[s] - scores[s] % states + s }

  var next: Scores = [0; states]
  for state in 0..states {
    next[state] = (scores[state] & ~u32(states - 1)) | u32(state)
  }

  next
}

inline fn step(scores: Scores, slot: Slot, sample: SpacedSample, levels: Levels) -> Scores {
  proved require every s in 0..states { scores[s] <= u32.max_value() - max_cost }
  claim is_step(scores, result, slot)
  claim takes_the_lower(scores, result, slot, sample, levels)

  var partners: Scores = [0; states], next: Scores = [0; states]
  for state in 0..states { partners[state] = scores[state ^ (1 << slot)] }
  for state in 0..states {
    next[state] = min(
      extended(scores[state], sample, levels.same[state]),
      extended(partners[state], sample, levels.changed[state]),
    )
  }

  next
}

// Adds one sample's squared error to a score. The first claim shows that the sum never wraps. A
// plain `+` would be proved too, but would keep its test at run time, in the hottest loop.
inline fn extended(score: u32, sample: SpacedSample, level: Level) -> u32 {
  proved require score <= u32.max_value() - max_cost
  claim result == score + (sample - level) * (sample - level)
  claim score <= result <= score + max_cost

  score +% u32((sample - level) * (sample - level))
}

// Returns what the best path holds in the frame before the latest, and the five bits after that.
pub fn Trellis.trace_back(self) -> (Block, State) {
  spec path = @best_path()
  spec start = @samples().size - 2 * block_bits + memory
  claim if start >= memory {
    (every at in 0..block_bits { result.0.bit(at) == (model.sign_at(path, start + at) > 0) })
      and every at in 0..memory {
        model.is_set(result.1, at) == (model.sign_at(path, start + block_bits + at) > 0)
      }
  }

  spec is_due = start >= memory
  proof origins_lead_back(@past.origins, @best)

  var state = @best
  for index in reverse 1..hops_per_frame {
    invariant if is_due {
      state == state_at(path, start + block_bits + memory * (index - 1), 0)
    }

    state = @latest[index][state]
  }

  after = state

  // The block's last hop has its parity bit on top, which is shifted out of the payload.
  state = @latest[0][state]
  prove if is_due { state == state_at(path, start + block_bits - memory, 0) }
  parity = state >> (memory - 1) == 1
  var payload = u64(state)
  proof shifting_in(0, state)
  for index in reverse 1..hops_per_frame {
    invariant if is_due { state == state_at(path, start + memory * (index - 1), 0) }
    invariant if is_due {
      holds(payload, path, start + memory * (index - 1), block_bits - memory * (index - 1))
    }

    state = @earlier[index][state]
    prove if is_due { state == state_at(path, start + memory * (index - 1), 0) }
    proof shifting_in(payload, state)
    payload = (payload <<% memory) | u64(state)
  }

  proof signs_are_bits(after)
  (Block { payload, parity }, after)
}

// Returns what the best path holds in the latest frame, apart from its last five bits.
pub fn Trellis.latest_bits(self) -> u64 {
  spec path = @best_path()
  spec start = @samples().size - block_bits + memory
  claim if start >= memory { holds(result, path, start, block_bits - memory) }

  spec has_frame = start >= memory
  proof origins_lead_back(@past.origins, @best)

  var state = @best, bits: u64 = 0
  for index in reverse 1..hops_per_frame {
    invariant if has_frame {
      holds(bits, path, start + memory * (index - 1), block_bits - memory * index)
    }

    state = @latest[index][state]
    prove if has_frame { state == state_at(path, start + memory * (index - 1), 0) }
    proof shifting_in(bits, state)
    bits = (bits <<% memory) | u64(state)
  }

  bits
}
