// Keeps a capture's latest samples, so that strips can be read well behind the search.

pub const size = 400

// Each sample is stored twice, `size` apart, so that the latest are always in one piece.
pub type Recent {
  ring: [i16; 2 * size] = [0; 2 * size],
  oldest: Size = 0,
  past: ProofOnly<List<i16>> = proof_only([]),
} where oldest < size
  claim every at in 0..size { @ring[at + size] == @ring[at] }
  claim every n in 0..size {
    @ring[@oldest + n] == sample_at(@past, @past.size - size + n)
  }

// Before the capture, there's silence.
pub spec fn sample_at(capture: [i16], at: Int) -> Int {
  if 0 <= at < capture.size { capture[at] } else { 0 }
}

// Whether these are the capture's samples from `start` on.
pub spec fn lie_at(samples: [i16], capture: [i16], start: Int) -> Bool {
  start + samples.size <= capture.size
    and every n in 0..samples.size { samples[n] == sample_at(capture, start + n) }
}

// Every sample that has been added.
pub spec fn Recent.capture(self) -> [i16] { @past }

pub fn Recent.new() -> Recent {
  claim result.capture().is_empty()

  Recent {}
}

// The latest samples, oldest first.
pub fn Recent.samples(self) -> [i16] {
  claim result.size == size and lie_at(result, @capture(), @capture().size - size)

  @ring[@oldest..@oldest + size]
}

pub fn Recent.add(edit self, sample: i16) {
  claim @capture() == (old self).capture() + [sample]

  @ring[@oldest] = sample
  @ring[@oldest + size] = sample
  @oldest = if @oldest + 1 < size { @oldest + 1 } else { 0 }
  @past = proof_only(@past + [sample])
}
