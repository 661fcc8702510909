// Decides whether a strip is still clean: whether its samples so far are exactly what its pulse
// predicts for bits that a writer could have written. Such a strip has to read back, however flat
// its data is.

import ./layout { memory }
import ./pulse { Frame, Training }
import ./trellis { State }

// It goes by the samples as they were given, since scaling would round faint noise away.
pub type Cleanness {
  pub readonly is_clean: Bool,
  training: Training,

  // The preamble ends in five zeros.
  last_bits: State = 0,
}

pub fn Cleanness.new(training: Training) -> Cleanness {
  Cleanness { is_clean: training.noise() == 0, training }
}

// With no noise, each sample settles its own bit, unless the first tap is zero. At a start that the
// search picks it isn't, since the next start would fit as well, and a tie goes to the latest.
pub fn Cleanness.add(edit self, frame: Frame) {
  if not @is_clean { return }

  var is_odd = false
  for sample in frame {
    bit = not @training.explains(sample, @last_bits)
    bits = @last_bits + (u8(bit) << memory)
    if not @training.explains(sample, bits) {
      @is_clean = false
      return
    }

    @last_bits = bits / 2
    is_odd = is_odd != bit
  }

  @is_clean = not is_odd
}
