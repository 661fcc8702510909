// The Viterbi algorithm, over the 32 states that the last five bits can be in.
//
// It's laid out for vectors. Bit n of the strip always sits at bit n % 5 of a state, so a step only
// pairs each state with the one that differs in that slot, and no score has to move. After five
// steps, which is called a hop, every slot has been replaced. Costs are multiples of 32, and a
// score's low five bits hold the state that its path was in when the hop began. So taking the
// smaller of two scores also records the decision, and tracing back goes five bits at a time.

import ./layout { Block, block_bits, memory }
import ./pulse { Sample, Tap, max_level, max_sample, tap_count }

const states = 1 << memory
const hops_per_frame = block_bits / memory

// Five bits in a row, with the earliest lowest.
pub type State = u8 where it < states

// Samples and levels are multiplied by this, so that a squared difference leaves the low bits
// clear.
const spacing = 8

type Level = i32 where -spacing * max_level <= it <= spacing * max_level
type SpacedSample = i32 where -spacing * max_sample <= it <= spacing * max_sample

const max_error = spacing * (max_level + max_sample)
const max_hop_cost = memory * max_error * max_error

// Any state is one hop from the best, so no score is further behind than this.
const max_lag = max_hop_cost + states

type Scores = [u32; states]

// For each state at the end of a hop, the state that its best path was in at the start.
type Origins = [State; states]

// The sample that each state expects at one step, if the new bit is the same as the one that it
// replaces, and if it isn't.
data Levels { same: [Level; states], changed: [Level; states] }

pub type Trellis {
  levels: [Levels; memory],
  scores: Scores,
  best: State,
  earlier: [Origins; hops_per_frame],
  latest: [Origins; hops_per_frame],
}

// Starts after the preamble, which ends in five zeros.
pub fn Trellis.new(taps: [Tap; tap_count]) -> Trellis {
  var levels = [Levels { same: [0; states], changed: [0; states] }; memory]
  for slot in 0..memory {
    for state in 0..states {
      var recent = 0
      for k in 0..memory {
        recent += taps[k] * sign_at(state, (slot + memory - k) % memory)
      }

      oldest = taps[memory] * sign_at(state, slot)
      levels[slot].same[state] = i32(spacing * (recent + oldest))
      levels[slot].changed[state] = i32(spacing * (recent - oldest))
    }
  }

  // The other states start so far behind that no path from them survives the first hop.
  var scores: Scores = [max_lag; states]
  scores[0] = 0
  unused: [Origins; hops_per_frame] = [[0; states]; hops_per_frame]
  Trellis { levels, scores, best: 0, earlier: unused, latest: unused }
}

fn sign_at(state: Int, slot: Int) -> Int {
  if (state >> slot) & 1 == 1 { 1 } else { -1 }
}

// Extends every path over one more frame.
pub simd fn Trellis.advance(edit self, samples: [Sample; block_bits]) {
  var spaced: [SpacedSample; block_bits] = [0; block_bits]
  for i in 0..block_bits { spaced[i] = spacing * i32(samples[i]) }

  @earlier = @latest
  var scores = copy @scores
  for index in 0..hops_per_frame {
    for state in 0..states { scores[state] = labeled(scores[state], state) }
    for slot in 0..memory {
      scores = step(scores, slot, spaced[index * memory + slot], @levels[slot])
    }

    for state in 0..states { @latest[index][state] = u8(scores[state] % states) }
  }

  // Only differences matter, so the best score goes back to zero and none can grow without limit.
  for state in 0..states { scores[state] = labeled(scores[state], state) }
  var lowest = u32.max_value()
  for state in 0..states { lowest = min(lowest, scores[state]) }
  for state in 0..states { @scores[state] = scores[state] - labeled(lowest, 0) }
  @best = u8(lowest % states)
}

inline fn labeled(score: u32, state: Int) -> u32 { (score & ~u32(states - 1)) | u32(state) }

inline fn step(scores: Scores, slot: Int, sample: SpacedSample, levels: Levels) -> Scores {
  var partners: Scores = [0; states], next: Scores = [0; states]
  for state in 0..states { partners[state] = scores[state ^ (1 << slot)] }
  for state in 0..states {
    next[state] = min(
      scores[state] + cost(sample, levels.same[state]),
      partners[state] + cost(sample, levels.changed[state]),
    )
  }

  next
}

inline fn cost(sample: SpacedSample, level: Level) -> u32 {
  u32((sample - level) * (sample - level))
}

// Returns what the best path holds in the frame before the latest, and the five bits after that.
pub fn Trellis.trace_back(self) -> (Block, State) {
  var state = @best
  for index in reverse 1..hops_per_frame { state = @latest[index][state] }
  after = state

  // The block's last hop has its parity bit on top, which is shifted out of the payload.
  state = @latest[0][state]
  parity = state >> (memory - 1) == 1
  var payload = u64(state)
  for index in reverse 1..hops_per_frame {
    state = @earlier[index][state]
    payload = (payload <<% memory) | u64(state)
  }

  (Block { payload, parity }, after)
}
