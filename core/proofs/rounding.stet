// Why scaling can't make a clean sample look more like other bits than those that were written.

part of pulse

// Whether the learned pulse and offset give exactly this sample, for the first six of these bits.
pub spec fn Training.predicts(self, sample: i16, bits: [Bool]) -> Bool {
  sample * training_size - @total
    == @correlations[0] * model.sign_at(bits, 5)
      + @correlations[1] * model.sign_at(bits, 4)
      + @correlations[2] * model.sign_at(bits, 3)
      + @correlations[3] * model.sign_at(bits, 2)
      + @correlations[4] * model.sign_at(bits, 1)
      + @correlations[5] * model.sign_at(bits, 0)
}

// Whether a bit shows in its own sample.
pub spec fn Training.has_first_tap(self) -> Bool { @correlations[0] != 0 }

// So a wrong reading of a clean strip gains nothing on any sample, however long it goes on.
pub proof fn rounding_favors_no_wrong_bits(
  training: Training,
  frame: Frame,
  at: Int,
  written: [Bool],
  other: [Bool],
) {
  require 0 <= at < block_bits, training.predicts(frame[at], written)

  claim if training.scale() returns scale {
    scaled = scale.apply(frame)[at]
    (scaled - model.level(scale.taps, written, 0)).abs()
      <= (scaled - model.level(scale.taps, other, 0)).abs()
  }

  if training.scale() returns scale {
    clean_samples_are_near(training, scale, frame[at], scale.apply(frame)[at], written)
    levels_differ_evenly(scale.taps, written, other)
  }
}

proof fn clean_samples_are_near(
  training: Training,
  scale: Scale,
  sample: i16,
  scaled: Sample,
  bits: [Bool],
) {
  require scale.total == training.total,
    rounds_well(scale.taps, training.correlations, scale.factor)
  require training.predicts(sample, bits), scale.gives(sample, scaled)
  claim (scaled - model.level(scale.taps, bits, 0)).abs() <= 1

  (level, step) = (model.level(scale.taps, bits, 0), 1 << scale.factor.shift)
  exact = (sample * training_size - scale.total) * scale.factor.gain
  prove level.abs() <= max_level
  unfold rounding_error(scale.taps, training.correlations, scale.factor, tap_count) 7
  prove every k in 0..tap_count {
    error = scale.taps[k] * step - training.correlations[k] * scale.factor.gain
    -max(error, -error) <= error * model.sign_at(bits, memory - k) <= max(error, -error)
  }

  prove 2 * (level * step - exact).abs() < 3 * step
  cases scale.factor.shift
}

proof fn levels_differ_evenly(taps: Taps, a: [Bool], b: [Bool]) {
  claim (model.level(taps, a, 0) - model.level(taps, b, 0)) % 2 == 0
}
