// Keeps a preamble's samples together with the training on them.

import ./layout { block_bits, memory, preamble_bits }
import ./pulse { Frame, Training, training_size }

// A training only has sums, which can't show a dropout, or how far one sample is from the pulse.
pub type Preamble {
  pub readonly training: Training = Training.new(),
  kept: [i16; preamble_bits] = [0; preamble_bits],
}
  claim @training.samples() == @kept[memory..max(@training.frames * block_bits, memory)]

// A reader starts with none of it, and adds a frame at a time.
pub fn Preamble.new() -> Preamble { Preamble {} }

pub fn Preamble.add(edit self, frame: Frame) {
  require not @is_complete()
  claim @training.frames == old @training.frames + 1

  at = @training.frames * block_bits
  @kept[at..at + block_bits].copy_from(frame)
  @training.add(frame)
}

// The search has all of the samples at once, and has already slid its training onto them.
pub fn Preamble.of(training: Training, samples: [i16]) -> Preamble {
  proved require training.is_complete() and samples.size == preamble_bits
  proved require training.samples() == samples[memory..]
  claim identical(result.training, training)

  var kept: [i16; preamble_bits] = [0; preamble_bits]
  kept.copy_from(samples)
  Preamble { training, kept }
}

pub fn Preamble.is_complete(self) -> Bool { @training.is_complete() }

// The samples that the pulse is learned from.
pub fn Preamble.samples(self) -> [i16] {
  proved require @is_complete()
  claim result.size == training_size and result == @training.samples()

  @kept[memory..]
}

// The squared error that the pulse and offset leave on those samples, apart from `head` at the
// start and `tail` at the end. It's multiplied by the square of `training_size`.
pub fn Preamble.inner_error(self, head: Size, tail: Size) -> Int {
  proved require @is_complete()
  require head <= memory, tail <= memory

  // The noise gives the error of them all, so only those that are left out have to be measured.
  var error = training_size * @training.noise()
  for at in memory..memory + head { error -= @training.squared_miss(@kept[at], at) }
  for at in preamble_bits - tail..preamble_bits { error -= @training.squared_miss(@kept[at], at) }
  error
}
