// Decides whether a block is damaged: whether it fits badly, is flat, or follows a preamble with a
// dropout. Listed patterns say little about such a block's mistakes, so all of it is doubtful.

part proofs/stretches

import ./costs { window_size }
import ./layout { block_bits }
import ./preamble { Preamble }
import ./pulse { Frame, Scale, Training, training_size }
import ./sums { squares_of, sums_are_bounded, sums_slide, total_of }

// A block fits badly if its mean squared error is more than this many times the preamble's noise
// power, and also more than this part of its variance. Without the second limit, any error would be
// too much after a clean preamble.
const max_noise_ratio = 3
const misfit_divisor = 16

// The same rule, for the squared error of a block's 70 samples.
pub spec fn fits_badly(error: Int, training: Training, scale: Scale) -> Bool {
  scale.exceeds(error, 70 * 3 * training.noise())
    and scale.exceeds(16 * error, 70 * training.variance())
}

// Returns the most squared error that a block can have without fitting badly. Errors are whole
// numbers, so rounding down changes no answer.
pub fn max_error(training: Training, scale: Scale) -> i128 {
  claim every error: Int { (error > result) == fits_badly(error, training, scale) }

  // However clean the preamble was, a block that the pulse explains exactly never fits badly.
  claim if training.variance() >= 0 { result >= 0 }

  max(
    scale.power(window_size * max_noise_ratio * training.noise()),
    scale.power(window_size * training.variance()).floor_div(misfit_divisor),
  )
}

// This many samples in a row are flat if their variance is less than this part of the preamble's.
const stretch_size = 32
const flat_divisor = 8

// How far a stretch can reach beyond a frame that it has a sample in.
const reach = stretch_size - 1

// The variance of the `size` samples from `start` on, multiplied by the square of `size`.
spec fn spread(samples: [i16], start: Int, size: Int) -> Int {
  opaque

  if not (0 <= start <= start + size <= samples.size) { return 0 }
  stretch = samples[start..start + size]
  size * squares_of(stretch) - total_of(stretch) * total_of(stretch)
}

// Whether a flat stretch lies inside the samples, and starts at `first`, `last` or between them.
// The preamble's variance has been multiplied by the square of 320.
spec fn has_flat_start(samples: [i16], first: Int, last: Int, variance: Int) -> Bool {
  any start in max(first, 0)..min(last, samples.size - 32) + 1 {
    8 * 320 * 320 * spread(samples, start, 32) < 32 * 32 * variance
  }
}

// Whether one of the block's 65 samples is in a flat stretch. The samples follow the preamble.
pub spec fn is_flat(samples: [i16], number: Int, variance: Int) -> Bool {
  has_flat_start(samples, 65 * number - 31, 65 * number + 64, variance)
}

// Whether `count` blocks or more have come out of these samples, and the last `count` are flat.
pub spec fn ends_flat(samples: [i16], count: Int, variance: Int) -> Bool {
  blocks = max(samples.size / 65 - 1, 0)
  count <= blocks and every number in blocks - count..blocks { is_flat(samples, number, variance) }
}

// Finds the frames that have a sample in a flat stretch. It goes by the samples as they were given,
// since scaling would round and clip them.
pub type Flatness {
  // The preamble's variance, as `Training` gives it.
  pub readonly variance: Int,
  latest: Frame? = none,

  // How many frames in a row are flat, counting back from the one before the latest.
  pub readonly run: Size = 0,

  // Whether the latest frame has a sample in a flat stretch that has ended by now.
  is_latest_flat: Bool = false,
  past: ProofOnly<List<i16>> = proof_only([]),
}
  claim @past.size % block_bits == 0 and (@latest is none) == @past.is_empty()
  claim if @latest is some(latest) { latest == @past[@past.size - block_bits..] }
  claim @is_latest_flat == is_flat(@past, @past.size / block_bits - 1, @variance)
  claim ends_flat(@past, @run, @variance) and not ends_flat(@past, @run + 1, @variance)

// Every sample that has been added.
pub spec fn Flatness.samples(self) -> [i16] { @past }

pub fn Flatness.new(variance: Int) -> Flatness {
  claim result.variance == variance and result.samples().is_empty()

  Flatness { variance }
}

// Takes the next frame, and returns whether the one before it is flat.
pub simd fn Flatness.add(edit self, frame: Frame) -> Bool {
  claim @samples() == (old self).samples() + frame and @variance == old @variance
  claim if @samples().size > block_bits {
    result == is_flat(@samples(), @samples().size / block_bits - 2, @variance)
  }

  spec all = @past + frame
  spec end = @past.size
  proof stretches_are_shared(all, 0, @past, end - block_bits - reach, @variance)
  proof stretches_are_shared(all, end, frame, 0, @variance)
  proof flatness_is_settled(@past, frame, @variance)

  // Each stretch of the seam has samples in both frames.
  var is_seam_flat = false
  if @latest is some(latest) {
    var seam: [i16; 2 * reach] = [0; 2 * reach]
    seam[..reach].copy_from(latest[block_bits - reach..])
    seam[reach..].copy_from(frame[..reach])
    is_seam_flat = has_flat_stretch(seam, stretch_size, @variance)
    proof stretches_are_shared(all, end - reach, seam, 0, @variance)
  }

  was_flat = @is_latest_flat or is_seam_flat
  if was_flat { @run += 1 } else { @run = 0 }
  @is_latest_flat = is_seam_flat or has_flat_stretch(frame, stretch_size, @variance)
  @latest = frame
  @past = proof_only(all)
  was_flat
}

// In the preamble, this many samples in a row are a dropout if they vary as little as flat ones.
const dropout_size = 64

// Whether the samples that a pulse is learned from have a dropout.
pub spec fn has_preamble_dropout(training: Training) -> Bool {
  any start in 0..320 - 64 + 1 {
    8 * 320 * 320 * spread(training.samples(), start, 64) < 64 * 64 * training.variance()
  }
}

pub fn finds_preamble_dropout(preamble: Preamble) -> Bool {
  proved require preamble.is_complete()
  claim result == has_preamble_dropout(preamble.training)

  has_flat_stretch(preamble.samples(), dropout_size, preamble.training.variance())
}

// Whether any `size` samples in a row vary little enough to be flat, for a preamble's variance.
inline fn has_flat_stretch(samples: [i16], size: Int, variance: Int) -> Bool {
  require size == stretch_size or size == dropout_size, size <= samples.size <= training_size
  claim result == any start in 0..samples.size - size + 1 {
    8 * 320 * 320 * spread(samples, start, size) < size * size * variance
  }

  proof spreads_are_bounded(samples, size)

  // Both sizes divide the preamble's, so nothing is rounded.
  flat_divisor * (training_size / size).pow(2) * least_spread(samples, size) < variance
}

// The least variance of any `size` samples in a row, multiplied by the square of `size`.
inline fn least_spread(samples: [i16], size: Int) -> Int {
  require 0 < size <= samples.size <= training_size
  claim every start in 0..samples.size - size + 1 { result <= spread(samples, start, size) }
  claim any start in 0..samples.size - size + 1 { result == spread(samples, start, size) }

  var total = 0, squares = 0
  for n in 0..size {
    invariant total == total_of(samples[..n]) and squares == squares_of(samples[..n])

    total += samples[n]
    squares += i32(samples[n]) * i32(samples[n])
  }

  var least = size * squares - total * total
  for start in 0..samples.size - size {
    invariant total == total_of(samples[start..start + size])
    invariant squares == squares_of(samples[start..start + size])

    // No stretch so far has less.
    invariant every done in 0..start + 1 { least <= spread(samples, done, size) }

    // And one of them has just that much.
    invariant any done in 0..start + 1 { least == spread(samples, done, size) }

    proof sums_slide(samples, start, size)
    (leaving, entering) = (Int(samples[start]), Int(samples[start + size]))
    total += entering - leaving
    squares += (entering - leaving) * (entering + leaving)
    prove spread(samples, start + 1, size) == size * squares - total * total
    least = min(least, size * squares - total * total)
  }

  least
}
