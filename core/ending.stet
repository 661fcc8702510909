// Decides whether a frame is the postamble, or the end of another strip's preamble. Nothing else in
// its bits says where a strip ends.

import ./layout { block_bits, memory, postamble, preamble, preamble_bits }
import ./pulse { Sample, Taps }

// A frame's last five bits haven't been seen in full, and its first five samples also depend on the
// block before it. That leaves this many of each to go by.
const compared = block_bits - memory

// A reader only tries the last frame. Scrambled data comes this close once in 12 million blocks.
const max_misread_for_reader = 10

// A scanner tries every frame, so it allows fewer. Data comes this close once in 2 trillion blocks.
const max_misread_for_scanner = 4

// Noise like the preamble's almost never goes beyond this, so a whole strip isn't refused for it.
const max_noise_ratio = 3.0

// That limit is loose after a bad preamble, so the error must also be less than this part of the
// samples' own variance. Blank tape, or other bits, usually leave all of it or more.
const variance_divisor = 2

// The first bits of the preamble's last frame, with the earliest lowest.
const preamble_end: u64 =
  List.filled_by(compared, at => u64(preamble[preamble_bits - block_bits + at]) << at).sum()

// A frame of known bits that ends a scanned strip. A preamble's end means that another has begun.
pub type Landmark = postamble | preamble_end

// A scanner's test, which goes by the bits that the detector found. No bits are near to both.
pub fn landmark_for_scanner(bits: u64) -> Landmark? {
  if count_misread(bits, postamble.payload) <= max_misread_for_scanner { return :postamble }
  if count_misread(bits, preamble_end) <= max_misread_for_scanner { return :preamble_end }
  none
}

// A reader's test, which is looser, since its caller has said that the strip is over. Counting bits
// works in spite of a spike, or a gain or an offset that has drifted. Fitting the samples works in
// noise so loud that many bits are misread. `noise` is a root mean square, in scaled units.
pub fn is_postamble_for_reader(
  bits: u64,
  taps: Taps,
  noise: F64,
  samples: [Sample; block_bits],
) -> Bool {
  if is_silent(samples) { return false }
  count_misread(bits, postamble.payload) <= max_misread_for_reader
    or fits_postamble(taps, noise, samples)
}

fn count_misread(bits: u64, expected: u64) -> Int {
  ((bits ^ expected) % (u64(1) << compared)).count_ones()
}

// Whether the samples never change. Then they're no postamble, whichever bits explain them best.
fn is_silent(samples: [Sample; block_bits]) -> Bool {
  samples[memory..].all(sample => sample == samples[memory])
}

// Whether the postamble explains most of the samples' variance, and about as well as the preamble
// did its own.
fn fits_postamble(taps: Taps, noise: F64, samples: [Sample; block_bits]) -> Bool {
  var error = 0, total = 0, squares = 0
  for n in memory..block_bits {
    sample = Int(samples[n])
    var miss = sample
    for k, tap in taps {
      miss -= if postamble.bit(n - k) { tap } else { -tap }
    }

    error += miss * miss
    total += sample
    squares += sample * sample
  }

  F64(error) / F64(compared) <= max_noise_ratio * noise * noise
    and variance_divisor * compared * error < compared * squares - total * total
}
