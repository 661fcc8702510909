// What it means for samples to be those of a clean strip. As in the model, a list of bits starts
// five bits before the first sample.

part of clean

// Whether the preamble had no noise, and the samples after it are exactly what its pulse predicts
// for these bits, which have an even number of ones in each block.
spec fn is_clean_strip(training: Training, samples: [i16], bits: [Bool]) -> Bool {
  training.noise() == 0
    and model.follows_preamble(bits)
    and bits.size >= 5 + samples.size
    and (every n in 0..samples.size { training.predicts(samples[n], bits[n..]) })
    and every block in 0..samples.size / 65 { not has_odd_ones(bits, 65 * block, 65) }
}

// Whether there's an odd number of ones among the bits of `count` samples, from `start` on.
spec fn has_odd_ones(bits: [Bool], start: Int, count: Int) -> Bool {
  decreases count

  count > 0
    and has_odd_ones(bits, start, count - 1) != (model.sign_at(bits, 5 + start + count - 1) > 0)
}

// Whether these are the five bits before that of sample `n`.
spec fn are_last_bits(last_bits: State, bits: [Bool], n: Int) -> Bool {
  every i in 0..5 {
    model.is_set(last_bits, i) == (model.sign_at(bits, n + i) > 0)
  }
}
