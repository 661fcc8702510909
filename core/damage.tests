// Which frames are flat, of all but the last.
fn flat_frames(samples: [i16], variance: Int) -> List<Bool> {
  var flatness = Flatness.new(variance * training_size * training_size), flags = List<Bool>()
  for chunk in samples.chunks(block_bits) {
    var frame: Frame = [0; block_bits]
    frame.copy_from(chunk)
    flags.push(flatness.add(frame))
  }

  copy flags[1..]
}

// Four frames that swing from one end of the range to the other.
fn loudest() -> List<i16> {
  List.filled_by(4 * 65, n => if n % 2 == 0 { i16.max_value() } else { i16.min_value() })
}

test "32 stuck samples make just their own frames flat, wherever they are, and 31 make none" {
  (size, start) = (each(31, 32), each(0..=4 * 65 - 32))
  var samples = loudest()
  samples[start..start + size].fill(each(i16(0), -20_000))
  expect flat_frames(samples, 1_000_000)
    == List.filled_by(3, frame => size == 32 and start / 65 <= frame <= (start + 31) / 65)
}

test "a stretch is flat below an eighth of the preamble's variance, and not at it" {
  (start, mean) = (each(65, 80, 98), each(i16(0), 9000))
  var samples = loudest()
  for n in start..start + 32 {
    samples[n] = if n % 2 == 0 { mean + 100 } else { mean - 100 }
  }

  expect flat_frames(samples, 80_000) == [false, false, false]
  expect flat_frames(samples, 80_001) == [false, true, false]
}
