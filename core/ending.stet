// Decides whether a frame is the postamble, or the end of another strip's preamble. Nothing else in
// its bits says where a strip ends.

import ./layout { block_bits, memory, postamble, preamble, preamble_bits }
import ./pulse { Sample, Taps }

// A frame's last five bits haven't been seen in full, and its first five samples also depend on the
// block before it. That leaves this many of each to go by.
const compared = block_bits - memory

// Scrambled data comes this close about once in 12 million blocks.
const max_misread = 10

// A scanner tries every frame, so it allows fewer. Data comes this close once in 2 trillion blocks.
const max_misread_in_scan = 4

// Noise like the preamble's almost never goes beyond this, so a whole strip isn't refused for it.
const max_noise_ratio = 3.0

// That limit is loose after a bad preamble, so the error must also be less than this part of the
// samples' own variance. Blank tape, or other bits, usually leave all of it or more.
const variance_divisor = 2

// Whether the samples never change. Then they're no postamble, whichever bits explain them best.
pub fn is_silent(samples: [Sample; block_bits]) -> Bool {
  samples[memory..].all(sample => sample == samples[memory])
}

// Whether the bits that the detector found are nearly the postamble's. This holds in spite of a
// spike, or a gain or an offset that has drifted.
pub fn reads_as_postamble(bits: u64) -> Bool {
  count_misread(bits, postamble.payload) <= max_misread
}

// Whether they're near enough to end a strip that nothing else says is over.
pub fn clearly_reads_as_postamble(bits: u64) -> Bool {
  count_misread(bits, postamble.payload) <= max_misread_in_scan
}

// Whether they're as near to the preamble's last frame, which means that another strip has begun.
pub fn clearly_reads_as_preamble_end(bits: u64) -> Bool {
  count_misread(bits, preamble_end) <= max_misread_in_scan
}

// The bits of that frame that are compared, with the earliest lowest.
const preamble_end: u64 =
  List.filled_by(compared, at => u64(preamble[preamble_bits - block_bits + at]) << at).sum()

fn count_misread(bits: u64, expected: u64) -> Int {
  ((bits ^ expected) % (u64(1) << compared)).count_ones()
}

// Whether the postamble explains most of the samples' variance, and about as well as the preamble
// did its own. This holds in noise so loud that many bits are misread. `noise` is a root mean
// square, in scaled units.
pub fn fits_postamble(taps: Taps, noise: F64, samples: [Sample; block_bits]) -> Bool {
  var error = 0, total = 0, squares = 0
  for n in memory..block_bits {
    sample = Int(samples[n])
    var miss = sample
    for k, tap in taps {
      miss -= if postamble.bit(n - k) { tap } else { -tap }
    }

    error += miss * miss
    total += sample
    squares += sample * sample
  }

  F64(error) / F64(compared) <= max_noise_ratio * noise * noise
    and variance_divisor * compared * error < compared * squares - total * total
}
