// Decides whether a frame is the postamble. Nothing else says where a strip ends.

import ./layout { block_bits, memory, postamble }
import ./pulse { Sample, Taps }

// A frame's last five bits haven't been seen in full, and its first five samples also depend on the
// block before it. That leaves this many of each to go by.
const compared = block_bits - memory

// Scrambled data comes this close about once in 12 million blocks.
const max_misread = 10

// A scanner tries every frame, so it allows fewer. Data comes this close once in 2 trillion blocks.
const max_misread_in_scan = 4

// Noise like the preamble's almost never goes beyond this, so a whole strip isn't refused for it.
const max_noise_ratio = 3.0

// Whether the bits that the detector found are nearly the postamble's. This holds in spite of a
// spike, or a gain or an offset that has drifted.
pub fn reads_as_postamble(bits: u64) -> Bool { count_misread(bits) <= max_misread }

// Whether they're near enough to end a strip that nothing else says is over.
pub fn clearly_reads_as_postamble(bits: u64) -> Bool { count_misread(bits) <= max_misread_in_scan }

fn count_misread(bits: u64) -> Int {
  ((bits ^ postamble.payload) % (u64(1) << compared)).count_ones()
}

// Whether the postamble explains the samples about as well as the preamble did its own. This holds
// in noise so loud that many bits are misread. `noise` is a root mean square, in scaled units.
pub fn fits_postamble(taps: Taps, noise: F64, samples: [Sample; block_bits]) -> Bool {
  var error = 0
  for n in memory..block_bits {
    var miss = Int(samples[n])
    for k, tap in taps {
      miss -= if postamble.bit(n - k) { tap } else { -tap }
    }

    error += miss * miss
  }

  F64(error) / F64(compared) <= max_noise_ratio * noise * noise
}
