// Keeps a capture's latest samples, so that strips can be read well behind the search.

pub const size = 400

// Each sample is stored twice, `size` apart, so that the latest are always in one piece.
pub type Recent { ring: [i16; 2 * size] = [0; 2 * size], oldest: Size = 0 } where oldest < size

// Before the capture, there's silence.
pub fn Recent.new() -> Recent { Recent {} }

// Oldest first.
pub fn Recent.samples(self) -> [i16] { @ring[@oldest..@oldest + size] }

pub fn Recent.add(edit self, sample: i16) {
  @ring[@oldest] = sample
  @ring[@oldest + size] = sample
  @oldest = if @oldest + 1 < size { @oldest + 1 } else { 0 }
}
