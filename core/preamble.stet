// Gathers a reader's preamble, a frame at a time.

import ./layout { block_bits, memory, preamble_bits }
import ./pulse { Frame, Training }

// The samples are kept as well as their sums, since only they can show a dropout.
pub type Preamble {
  pub readonly training: Training = Training.new(),
  kept: [i16; preamble_bits] = [0; preamble_bits],
}
  claim @training.samples() == @kept[memory..max(@training.frames * block_bits, memory)]

pub fn Preamble.new() -> Preamble { Preamble {} }

pub fn Preamble.add(edit self, frame: Frame) {
  require not @training.is_complete()
  claim @training.frames == old @training.frames + 1

  at = @training.frames * block_bits
  @kept[at..at + block_bits].copy_from(frame)
  @training.add(frame)
}

// The samples that the training has learned from, once it's complete.
pub fn Preamble.samples(self) -> [i16] { @kept[memory..] }
