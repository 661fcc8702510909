// Decides whether a strip is still clean: whether its samples so far are exactly what its pulse
// predicts for bits that a writer could have written. Such a strip has to read back, however flat
// its data is.

part proofs/written

import ./layout { memory }
import ./model { Reading }
import ./pulse { Frame, Training }
import ./trellis { State }

// It goes by the samples as they were given, since scaling would round faint noise away.
pub type Cleanness {
  pub readonly is_clean: Bool,
  pub readonly training: Training,

  // The preamble ends in five zeros.
  last_bits: State = 0,
  past: ProofOnly<List<i16>> = proof_only([]),
}
  claim @past.size % 65 == 0
  claim if @is_clean { @training.noise() == 0 }
  // A clean strip is never taken for anything else, whatever was written on it.
  claim every written: Reading {
    if @training.has_first_tap() and is_clean_strip(@training, @past, written.bits) {
      @is_clean and are_last_bits(@last_bits, written.bits, @past.size)
    }
  }

// Every sample that has been added.
pub spec fn Cleanness.samples(self) -> [i16] { @past }

pub fn Cleanness.new(training: Training) -> Cleanness {
  Cleanness { is_clean: training.noise() == 0, training }
}

// With no noise, each sample settles its own bit, unless the first tap is zero. At a start that the
// search picks it isn't, since the next start would fit as well, and a tie goes to the latest.
pub fn Cleanness.add(edit self, frame: Frame) {
  claim @samples() == (old self).samples() + frame and identical(@training, old @training)

  spec start = @past.size
  @past = proof_only(@past + frame)
  if not @is_clean { return }

  var is_odd = false
  for at, sample in frame {
    invariant every written: Reading {
      if @training.has_first_tap() and is_clean_strip(@training, @past, written.bits) {
        are_last_bits(@last_bits, written.bits, start + at)
          and is_odd == has_odd_ones(written.bits, start, at)
      }
    }

    bit = not @training.explains(sample, @last_bits)
    bits = @last_bits + (u8(bit) << memory)
    if not @training.explains(sample, bits) {
      @is_clean = false
      return
    }

    @last_bits = bits / 2
    is_odd = is_odd != bit
  }

  @is_clean = not is_odd
}
