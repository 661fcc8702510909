// Tries each sample of a capture as the start of a strip.

import ./layout { block_bits, memory, preamble_bits }
import ./preamble { Preamble }
import ./pulse { Training, training_size }
import ./recent { Recent, lie_at }

// A start that's a little off still fits a shifted pulse, so this many after the first acceptable
// one compete with it.
const rivals = memory

// The search resumes this far after a winner.
const pause = block_bits

// A start that a reader would accept, and the preamble there. `error` is what its pulse leaves on
// the samples that all of its rivals learn from too, so that none can win by leaving a spike out.
pub data Candidate { start: Size, preamble: Preamble, error: Int }

pub type Search {
  // How many samples have been seen, and the training on the latest.
  pub readonly seen: Size = 0,
  training: Training = Training.of_silence(),

  // The latest winner, or the best so far until all the rivals of `first` have been tried.
  pub readonly best: Candidate? = none,
  first: Size = 0,
}
  claim @first <= max(@seen - preamble_bits, 0)

// Whether this is the training that a reader would have, after the 325 samples from `start` on.
pub spec fn is_trained_at(training: Training, capture: [i16], start: Int) -> Bool {
  training.is_complete() and lie_at(training.samples(), capture, start + 5)
}

// Whether the search has seen the start of this capture, and a reader would accept its best start.
pub spec fn Search.has_followed(self, capture: [i16]) -> Bool {
  is_trained_at(@training, capture, @seen - 325)
    and if @best is some(best) {
      best.start + 325 <= @seen
        and is_trained_at(best.preamble.training, capture, best.start)
        and best.preamble.training.found_preamble()
    }
}

pub fn Search.new() -> Search {
  claim result.seen == 0 and result.has_followed([])

  Search {}
}

// Tries the start that the capture's latest sample completes.
pub fn Search.add(edit self, latest: Recent) {
  proved require @has_followed(latest.capture()) and latest.capture().size == @seen + 1
  claim @has_followed(latest.capture()) and @seen == old @seen + 1

  @seen += 1
  @training.slide(latest.samples().last_items(training_size + 1))
  start = Size.of(@seen - preamble_bits) else return
  if not @training.found_preamble() { return }

  if @best is some(best) and start < best.start + pause {
    // Until the search resumes, it only tries the rivals of the first acceptable start.
    if start - @first > rivals { return }
    rival = @candidate(start, latest)
    if rival.error <= best.error { @best = rival }
  } else {
    @first = start
    @best = @candidate(start, latest)
  }
}

// Measures the latest start, which is `first` or one of its rivals.
fn Search.candidate(self, start: Size, latest: Recent) -> Candidate {
  proved require is_trained_at(@training, latest.capture(), latest.capture().size - preamble_bits)
  require 0 <= start - @first <= rivals

  preamble = Preamble.of(@training, latest.samples().last_items(preamble_bits))
  late = start - @first
  Candidate { start, preamble, error: preamble.inner_error(rivals - late, late) }
}
