import /tests/helpers/frames { frames_of, preamble_of }
import /tests/helpers/strips { alternating }

// Which frames are flat, of all but the last.
fn flat_frames(samples: [i16], variance: Int) -> List<Bool> {
  var flatness = Flatness.new(variance * training_size * training_size), flags = List<Bool>()
  for frame in frames_of(samples) { flags.push(flatness.add(frame)) }
  copy flags[1..]
}

// Four frames that swing from one end of the range to the other.
fn loudest() -> List<i16> {
  List.filled_by(4 * 65, n => if n % 2 == 0 { i16.max_value() } else { i16.min_value() })
}

test "32 stuck samples make just their own frames flat, wherever they are, and 31 make none" {
  (size, start) = (each(31, 32), each(0..=4 * 65 - 32))
  var samples = loudest()
  samples[start..start + size].fill(each(i16(0), -20_000))
  expect flat_frames(samples, 1_000_000)
    == List.filled_by(3, frame => size == 32 and start / 65 <= frame <= (start + 31) / 65)
}

test "a stretch is flat below an eighth of the preamble's variance, and not at it" {
  (start, mean) = (each(65, 80, 98), each(i16(0), 9000))
  var samples = loudest()
  for n in start..start + 32 {
    samples[n] = if n % 2 == 0 { mean + 100 } else { mean - 100 }
  }

  expect flat_frames(samples, 80_000) == [false, false, false]
  expect flat_frames(samples, 80_001) == [false, true, false]
}

test "64 stuck samples are a dropout wherever the pulse is learned from them, and 63 never are" {
  (size, start) = (each(63, 64), each(0..=325 - 64))

  // The sample on each side of them is so loud that no dropout can include it.
  var samples = alternating(325, 1000)
  samples[start..start + size].fill(each(i16(0), 500))
  if start > 0 { samples[start - 1] = 5000 }
  if start + size < 325 { samples[start + size] = -5000 }
  expect finds_preamble_dropout(preamble_of(samples)) == (size == 64 and start >= 5)
}

test "a dropout has less than an eighth of the preamble's variance, and not just that much" {
  // The first 64 that count have a variance of 10,000, and all 320 have one of 80,000.
  sizes = List.filled(5 + 64, 100) + List.filled(244, 300) + List.filled(12, 500)
  var samples = List.filled_by(325, n => i16(if n % 2 == 0 { sizes[n] } else { -sizes[n] }))

  beyond = each(i16(0), 1)
  samples[324] += beyond
  expect finds_preamble_dropout(preamble_of(samples)) == (beyond == 1)
}
