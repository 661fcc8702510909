import smear
import ../simulation { Channel }
import /tests/helpers/frames { frames_of, training_of }
import /tests/helpers/strips { peaked_head }

// Its taps and offset aren't whole numbers, though its samples are.
const fractional_head = Channel { taps: [-0.5, 1.0], offset: 7.5 }

// A preamble and three blocks.
fn unfinished_bits() -> List<Bool> { copy smear.encode("Twenty-four bytes of it.")[..520] }

// How many frames after the preamble leave the strip clean.
fn clean_frames(samples: [i16]) -> Int {
  var cleanness = Cleanness.new(training_of(samples)), count = 0
  for frame in frames_of(samples[325..]) {
    cleanness.add(frame)
    count += Int(cleanness.is_clean)
  }

  count
}

test "a strip with no noise stays clean" {
  expect clean_frames(each(peaked_head, fractional_head).read(unfinished_bits())) == 3
}

test "a strip is never clean again after a sample that's off by one, wherever it is" {
  var samples = peaked_head.read(unfinished_bits())
  at = each(5..520)
  samples[at] += each(i16(-1), 1)
  expect clean_frames(samples) == max(at - 325, 0) / 65
}

test "a strip is never clean again after bad parity, though the pulse explains its samples" {
  var bits = unfinished_bits()
  at = each(325..520)
  bits[at] = not bits[at]
  expect clean_frames(each(peaked_head, fractional_head).read(bits)) == (at - 325) / 65
}
