// Decides whether a block is damaged: whether it fits badly, or is flat. Listed patterns say little
// about such a block's mistakes, so all of it is doubtful.

import ./costs { window_size }
import ./layout { block_bits }
import ./pulse { Frame, Scale, Training, training_size }

// A block fits badly if its mean squared error is more than this many times the preamble's noise
// power, and also more than this part of its variance. Without the second limit, any error would be
// too much after a clean preamble.
const max_noise_ratio = 3
const misfit_divisor = 16

// The same rule, for the squared error of a block's 70 samples.
pub spec fn fits_badly(error: Int, training: Training, scale: Scale) -> Bool {
  scale.exceeds(error, 70 * 3 * training.noise())
    and scale.exceeds(16 * error, 70 * training.variance())
}

// Returns the most squared error that a block can have without fitting badly. Errors are whole
// numbers, so rounding down changes no answer.
pub fn max_error(training: Training, scale: Scale) -> i128 {
  claim every error: Int { (error > result) == fits_badly(error, training, scale) }

  max(
    scale.power(window_size * max_noise_ratio * training.noise()),
    scale.power(window_size * training.variance()).floor_div(misfit_divisor),
  )
}

// This many samples in a row are flat if their variance is less than this part of the preamble's.
const stretch_size = 32
const flat_divisor = 8

// How far a stretch can reach beyond a frame that it has a sample in.
const reach = stretch_size - 1

// Finds the frames that have a sample in a flat stretch. It goes by the samples as they were given,
// since scaling would round and clip them.
pub type Flatness {
  // The preamble's variance, as `Training` gives it.
  variance: Int,
  latest: Frame? = none,

  // Whether the latest frame has a sample in a flat stretch that has ended by now.
  is_latest_flat: Bool = false,
}

pub fn Flatness.new(variance: Int) -> Flatness { Flatness { variance } }

// Takes the next frame, and returns whether the one before it is flat.
pub simd fn Flatness.add(edit self, frame: Frame) -> Bool {
  // Each stretch of the seam has samples in both frames.
  var is_seam_flat = false
  if @latest is some(latest) {
    var seam: [i16; 2 * reach] = [0; 2 * reach]
    seam[..reach].copy_from(latest[block_bits - reach..])
    seam[reach..].copy_from(frame[..reach])
    is_seam_flat = has_flat_stretch(seam, @variance)
  }

  was_flat = @is_latest_flat or is_seam_flat
  @is_latest_flat = is_seam_flat or has_flat_stretch(frame, @variance)
  @latest = frame
  was_flat
}

inline fn has_flat_stretch(samples: [i16], variance: Int) -> Bool {
  require stretch_size <= samples.size <= block_bits

  var total = 0, squares = 0
  for n in 0..stretch_size {
    total += samples[n]
    squares += i32(samples[n]) * i32(samples[n])
  }

  // The least variance of any stretch, multiplied by the square of `stretch_size`.
  var least = stretch_size * squares - total * total
  for start in 0..samples.size - stretch_size {
    (leaving, entering) = (Int(samples[start]), Int(samples[start + stretch_size]))
    total += entering - leaving
    squares += (entering - leaving) * (entering + leaving)
    least = min(least, stretch_size * squares - total * total)
  }

  // The preamble has exactly ten stretches' worth of samples, so nothing is rounded.
  flat_divisor * (training_size / stretch_size).pow(2) * least < variance
}
