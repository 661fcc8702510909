// Why sums that slide along a frame, and along the seam before it, find every flat stretch.

part of damage

// A converter that sticks for 32 samples never goes unnoticed, at any value and in any place.
pub proof fn stuck_samples_are_flat(samples: [i16], start: Int, at: Int, variance: Int) {
  require 0 <= start <= samples.size - 32, start <= at < start + 32, variance > 0
  require every n in start..start + 32 { samples[n] == samples[start] }
  claim is_flat(samples, at / 65, variance)

  equal_samples_add_up(samples[start..start + 32], samples[start])
}

proof fn equal_samples_add_up(samples: [i16], value: Int) {
  require every sample in samples { sample == value }
  claim total_of(samples) == samples.size * value
  claim squares_of(samples) == samples.size * value * value
  decreases samples.size

  if samples.size > 0 { equal_samples_add_up(samples[..samples.size - 1], value) }
}

// So a few hundred times a spread can't overflow.
proof fn spreads_are_bounded(samples: [i16], size: Int) {
  require size == stretch_size or size == dropout_size
  claim every start in 0..samples.size - size + 1 {
    spread(samples, start, size).abs() <= 1 << 42
  } by {
    sums_are_bounded(samples[start..start + size])
  }
}

// A piece of the samples has the same flat stretches as they do there.
proof fn stretches_are_shared(all: [i16], at: Int, piece: [i16], first: Int, variance: Int) {
  require 0 <= at <= all.size - piece.size, piece == all[at..at + piece.size]
  require first >= 0 or at == 0
  claim has_flat_start(piece, first, piece.size, variance)
    == has_flat_start(all, at + first, at + piece.size - 32, variance)

  prove every start in 0..piece.size - 31 {
    spread(piece, start, 32) == spread(all, at + start, 32)
  }
}

// Once a block has come out, later samples can't change whether it's flat.
proof fn flatness_is_settled(samples: [i16], more: [i16], variance: Int) {
  claim every number in 0..samples.size / 65 - 1 {
    is_flat(samples + more, number, variance) == is_flat(samples, number, variance)
  }
}
