// The sums that a variance is made from, and why they can slide along the samples. Claims are
// stated in these terms, and none of it runs.

pub spec fn total_of(samples: [i16]) -> Int { samples.sum(sample => Int(sample)) }
pub spec fn squares_of(samples: [i16]) -> Int { samples.sum(sample => Int(sample) * sample) }

pub proof fn sums_are_bounded(samples: [i16]) {
  claim total_of(samples).abs() <= samples.size * (1 << 15)
  claim 0 <= squares_of(samples) <= samples.size * (1 << 30)
  decreases samples.size

  if samples.size > 0 { sums_are_bounded(samples[..samples.size - 1]) }
}

// Moving a stretch one sample on only takes the sample that leaves, and the one that enters.
pub proof fn sums_slide(samples: [i16], start: Int, size: Int) {
  require size > 0, 0 <= start < samples.size - size

  spec before = samples[start..start + size]
  spec after = samples[start + 1..start + 1 + size]
  spec leaving = Int(samples[start])
  spec entering = Int(samples[start + size])
  claim total_of(after) == total_of(before) + entering - leaving
  claim squares_of(after) == squares_of(before) + entering * entering - leaving * leaving
}
