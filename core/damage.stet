// Decides whether a block is damaged. Listed patterns say little about such a block's mistakes, so
// all of it is doubtful.

import ./costs { window_size }
import ./pulse { Scale, Training }

// A block fits badly if its mean squared error is more than this many times the preamble's noise
// power, and also more than this part of its variance. Without the second limit, any error would be
// too much after a clean preamble.
const max_noise_ratio = 3
const misfit_divisor = 16

// Returns the most squared error that a block can have without fitting badly. Errors are whole
// numbers, so rounding down changes no answer.
pub fn max_error(training: Training, scale: Scale) -> i128 {
  max(
    scale.power(window_size * max_noise_ratio * training.noise()),
    scale.power(window_size * training.variance()) / misfit_divisor,
  )
}
