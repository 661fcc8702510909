// Tries each sample of a capture as the start of a strip.

import ./layout { block_bits, memory, preamble_bits }
import ./pulse { Training }

// A start that's a little off still fits a shifted pulse, so this many after the first acceptable
// one compete with it.
const rivals = memory

// The search resumes this far after a winner.
const pause = block_bits

// A start that a reader would accept, and what it would learn there.
pub data Candidate { start: Int, training: Training }

pub type Search {
  // The latest start that has all of its samples. Before the capture, there's silence.
  start: Int = -preamble_bits,
  training: Training = Training.of_silence(),

  // The latest winner, or the best so far until `last_rival` has been tried.
  pub readonly best: Candidate? = none,
  last_rival: Int = -1,
}

pub fn Search.new() -> Search { Search {} }

// Tries the next start. The samples are the capture's latest 321, of which only the last is new.
pub fn Search.add(edit self, samples: [i16]) {
  @start += 1
  @training.slide(samples)
  if @start < 0 or not @training.found_preamble() { return }

  if @best is some(best) and @start < best.start + pause {
    if @start > @last_rival or @training.noise() > best.training.noise() { return }
  } else {
    @last_rival = @start + rivals
  }

  @best = Candidate { start: @start, training: @training }
}
