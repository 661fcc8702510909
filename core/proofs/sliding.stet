// Why sums that slide along a capture stay those of their latest samples, and so never overflow.

part of pulse

// The sample, or its negative if this bit of the preamble is a zero.
spec fn signed(sample: Int, at: Int) -> Int {
  if 0 <= at < preamble_bits and layout.preamble[at] { sample } else { -sample }
}

// Pairs each sample with the bit k places before it. The samples start at the preamble's sixth.
spec fn correlation(samples: [i16], k: Int) -> Int {
  claim result.abs() <= samples.size * max_raw
  decreases samples.size

  if samples.is_empty() { return 0 }
  last = samples.size - 1
  correlation(samples[..last], k) + signed(samples[last], memory + last - k)
}

spec fn are_sums_of(samples: [i16], total: Int, squares: Int, sums: [Sum; tap_count]) -> Bool {
  total == total_of(samples)
    and squares == squares_of(samples)
    and every k in 0..tap_count { sums[k] == correlation(samples, k) }
}

proof fn signs_are_the_preambles(at: Int) {
  require 0 <= at < preamble_bits
  claim preamble_signs[at] == signed(1, at)
}

proof fn correlations_slide(samples: [i16]) {
  require samples.size == training_size + 1

  spec before = samples[..training_size]
  spec leaving = Int(samples[0])
  spec entering = Int(samples[training_size])
  claim every k in 0..memory {
    correlation(samples[1..], k) == correlation(before, k + 1) + leaving - entering
  } by {
    // This is why a slide can take each tap's sum from the next one.
    taps_trade_places(samples, k)
  }
}

// Without the first sample, a tap pairs the rest with the same bits as the next tap did with it.
proof fn taps_trade_places(samples: [i16], k: Int) {
  require samples.size > 0
  claim correlation(samples, k + 1)
    == signed(samples[0], memory - k - 1) + correlation(samples[1..], k)
  decreases samples.size

  if samples.size > 1 { taps_trade_places(samples[..samples.size - 1], k) }
}
