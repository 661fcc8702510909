import ../simulation { Channel }
import /tests/helpers/frames { frame_of, training_of }
import /tests/helpers/strips { SmallTap, silence }

test "a clean preamble gives the exact pulse" (whole: [SmallTap; tap_count], offset: SmallTap) {
  var taps = [0.0; tap_count]
  for k, tap in whole { taps[k] = F64(tap) }
  training = training_of(Channel { taps: copy taps[..], offset: F64(offset) }.read(layout.preamble))
  expect training.pulse() == Pulse { taps, offset: F64(offset), noise: 0.0 }
  expect training.found_preamble() == whole.any(tap => tap != 0)
}

test "a noisy preamble gives nearly the pulse, and measures the noise" {
  channel = Channel.lorentzian(2.5, 10.0)
  pulse = training_of(channel.read(layout.preamble, each(0..10))).pulse()
  for k, tap in channel.taps { expect (pulse.taps[k] - tap).abs() < channel.noise / 4.0 }
  expect 0.85 < pulse.noise / channel.noise < 1.15
}

test "no preamble is found in a blank strip, in noise, or at the wrong place" {
  late = List.filled(20, false) + layout.preamble[..preamble_bits - 20]
  samples = each(
    List.filled(preamble_bits, i16(700)),
    Channel { taps: [], noise: 500.0 }.read(layout.preamble),
    Channel.lorentzian(2.5, 30.0).read(late),
  )

  expect not training_of(samples).found_preamble()
}

// A preamble's samples, with noise that no pulse or offset can explain any part of: the product of
// two neighboring bits' signs. So the pulse explains exactly the sum of the squares of its taps,
// and leaves the square of `noise`. The first five samples hold a spike, since they mustn't count.
fn with_exact_noise(taps: [F64], noise: Int, offset: F64) -> List<i16> {
  var samples = Channel { taps, offset }.read(layout.preamble)
  for at, edit sample in samples {
    if at < memory {
      sample = 32_767
    } else {
      sample += i16(if layout.preamble[at] == layout.preamble[at - 1] { noise } else { -noise })
    }
  }

  samples
}

test "a preamble is found only if the pulse explains more than half of the variance" {
  // The squares of these taps add up to the square of 9000.
  taps = each(
    [9000.0, 0.0, 0.0, 0.0, 0.0, 0.0],
    [0.0, 0.0, 0.0, 0.0, 0.0, -9000.0],
    [1000.0, -2000.0, 7000.0, 5000.0, -1000.0, 1000.0],
  )

  (noise, offset) = (each(8999, 9000, 9001), each(0.0, -6000.0))
  training = training_of(with_exact_noise(taps, noise, offset))
  expect training.pulse() == Pulse { taps, offset, noise: F64(noise) }
  expect training.found_preamble() == (noise < 9000)
}

test "the least that a pulse can explain beyond half of the variance is enough" {
  expect training_of(with_exact_noise([9000.0, 1.0], 9000, 0.0)).found_preamble()
}

fn Training.sums(self) -> (Size, Sum, Int, [Sum; tap_count]) {
  (@frames, @total, @squares, @correlations)
}

// Slides in from silence, and compares each start with training on its samples.
fn slides_exactly(capture: [i16]) -> Bool {
  samples = silence(preamble_bits) + capture
  var training = Training.of_silence()
  for start in 1..=capture.size {
    training.slide(samples[start + memory - 1..start + preamble_bits])
    if training.sums() != training_of(samples[start..start + preamble_bits]).sums() { return false }
  }

  true
}

test "sliding along any samples is the same as training anew" (samples: List<i16>, seed: Int) {
  noise = Channel { taps: [], noise: 20_000.0 }.read([false; 330], seed)
  expect slides_exactly(samples + noise)
}

test "sliding is exact for the loudest samples" {
  loudest = Channel { taps: [each(1e6, -1e6)], offset: each(0.0, 1e7, -1e7) }.read(layout.preamble)
  expect slides_exactly(loudest + loudest)
}

fn level_in_preamble(taps: Taps, at: Int) -> Int {
  var level = 0
  for k, tap in taps {
    level += if at >= k and layout.preamble[at - k] { tap } else { -tap }
  }

  level
}

test "scaled samples match the scaled taps, at any gain and offset" {
  gain = each(1.0, -3.0, 100.0, 2500.0)
  taps = [1.0, 3.0, 2.0, -2.0, -3.0, -1.0].map(tap => tap * gain)
  samples = Channel { taps, offset: each(0.0, -2000.0) }.read(layout.preamble)
  scale = training_of(samples).scale()
  expect max_level / 2 - tap_count <= scale.taps.sum(tap => Int(tap).abs()) <= max_level

  for at, sample in scale.apply(frame_of(samples[..block_bits])) {
    expect (sample - level_in_preamble(scale.taps, at)).abs() <= 1
  }
}

test "a clean sample is scaled to within one of its level, whatever the pulse" (
  taps: [SmallTap; tap_count],
  offset: SmallTap,
) {
  samples = Channel { taps: taps.map(tap => F64(tap)), offset: F64(offset) }.read(layout.preamble)
  scale = training_of(samples).scale()
  for at, sample in samples {
    expect (scale.apply([sample; block_bits])[0] - level_in_preamble(scale.taps, at)).abs() <= 1
  }
}

test "samples are rounded to the nearest, and a tie goes up" {
  // Each step of a scaled sample is 6.4 of the head's.
  scale =
    training_of(Channel { taps: [1000.0, 638.0], offset: 100.0 }.read(layout.preamble)).scale()
  expect scale.taps == [156, 100, 0, 0, 0, 0] and scale.ratio() == 1.0 / 6.4
  for (sample, scaled) in [
    (3, 0),
    (4, 1),
    (-3, 0),
    (-4, -1),
    (15, 2),
    (16, 3),
    (-16, -2),
    (-17, -3),
  ] {
    expect scale.apply([i16(100 + sample); block_bits]).all(each => each == scaled)
  }
}

test "a scale is passed over only if rounding would move a level by one and a half" {
  // At the largest scale that fits, 264 comes to 41.25, 315 to 49.22 and 328 to 51.25.
  (last, expected) = each((315.0, [41, 41, 41, 41, 41, 49]), (328.0, [40, 40, 40, 40, 40, 50]))
  scale =
    training_of(Channel { taps: List.filled(5, 264.0) + [last] }.read(layout.preamble)).scale()
  expect scale.taps.map(tap => Int(tap)) == expected
}

test "a spike is clipped" {
  scale = training_of(Channel { taps: [1.0] }.read(layout.preamble)).scale()
  expect scale.apply([32_767; block_bits]) == [max_sample; block_bits]
  expect scale.apply([-32_768; block_bits]) == [-max_sample; block_bits]
}

test "the loudest preamble fits the detector's range" {
  taps = List.filled(each(1..=tap_count), each(1e6, -1e6))
  scale = training_of(Channel { taps }.read(layout.preamble)).scale()
  expect scale.taps.sum(tap => Int(tap).abs()) > max_level / 2 - tap_count
}
