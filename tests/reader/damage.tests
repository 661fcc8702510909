// Which blocks a reader finds damaged, and so doubts all of.

import smear { Output, Patch, Reader, decode, encode }
import /simulation { Channel }
import /tests/helpers/checks { decode_both_ways, whole_blocks, wrong_positions }
import /tests/helpers/strips {
  blank_tape, digits, overwritten, plain_head, random_bytes, replaced, roughened, silence, strip_a,
}

// Takes the samples from `first` to `last` further from zero.
fn moved_outward(take samples: List<i16>, first: Int, last: Int, amount: i16) -> List<i16> {
  for edit sample in samples[first..last + 1] {
    sample += if sample > 0 { amount } else { -amount }
  }

  samples
}

test "a spike makes all of its block doubtful, and leaves its bytes and patch as they were" {
  var samples = strip_a()
  expect decode(samples) == Output { bytes: copy digits.bytes }

  samples[485] = 32_767
  output = decode(samples)
  expect output.bytes == "0123456789012345678001234567890123456789".bytes
  expect output.doubtful == whole_blocks(2, 2)
  expect output.patches == [Patch { block: 2, start: 24, pattern: 0b1 }]
}

test "after a clean preamble, a block fits badly beyond a sixteenth of its variance" {
  (last, doubtful) = each((476, List<Int>()), (477, whole_blocks(2, 2)))
  samples = moved_outward(plain_head.read(encode(digits)), 460, last, 500)
  expect decode(samples) == Output { bytes: copy digits.bytes, doubtful }
}

test "after a noisy preamble, a block fits badly beyond three times its noise power" {
  (amount, doubtful) = each((i16(450), List<Int>()), (i16(550), whole_blocks(2, 2)))
  samples = moved_outward(roughened(plain_head.read(encode(digits)), 300), 455, 524, amount)
  expect decode(samples) == Output { bytes: copy digits.bytes, doubtful }
}

// This head's samples are scaled by 5/8, to a level of 255.
test "a block may have all the error that the limit allows, and no more" {
  bits = encode(digits)
  var samples = Channel { taps: [408.0] }.read(bits)
  if each(false, true) {
    // No pulse explains any of this noise, which is scaled to 50. So the limit is 70 * 3 * 50 * 50,
    // and the block gets 50 misses of 100 and 10 of 50.
    for n in 5..325 {
      samples[n] += if bits[n] == bits[n - 1] { 80 } else { -80 }
    }

    samples = moved_outward(moved_outward(samples, 461, 510, 160), 511, 520, 80)
  } else {
    // The limit is 70 * 255 * 255 / 16, just over 28 misses of 100, one of 66 and two of 8.
    samples = moved_outward(moved_outward(samples, 461, 488, 160), 489, 489, 106)
    samples = moved_outward(samples, 490, 491, 13)
  }

  // One more miss of 1 counts if it's among the samples that the block's bits reach.
  at = each(454, 455, 524, 525)
  doubtful = if 455 <= at <= 524 { whole_blocks(2, 2) } else { [] }
  expect decode(moved_outward(samples, at, at, 2)) == Output { bytes: copy digits.bytes, doubtful }
}

test "a dropout makes all of its blocks doubtful, and leaves their bytes and patch as they were" {
  expect decode(overwritten(strip_a(), 470, silence(100))) == Output {
    bytes: replaced(16, "36f7f67fe7a23bf9137eb38d5747"),
    doubtful: whole_blocks(2, 3),
    patches: [Patch { block: 2, start: 14, pattern: 0b1 }],
  }
}

// The first bytes are written with a run of 31 ones, and the second with a run of 30.
test "a long run is flat, though it's read right" {
  (hex, doubtful) =
    each(("c795465e95994b5d", whole_blocks(1, 1)), ("c795465e959d4b5d", List<Int>()))
  bytes = replaced(8, hex)
  expect decode(plain_head.read(encode(bytes))) == Output { bytes, doubtful }
}

// The last flat stretch ends at block 1's last sample, or at block 2's first.
test "one sample in a flat stretch makes a block flat, however the samples are pushed" {
  (byte, last) = each(("7f", 1), ("7e", 2))
  bytes = replaced(8, "c7568a5e95618791{byte}763ab32b6ef735")
  var reader = Reader.new(), output = Output {}
  for piece in plain_head.read(encode(bytes)).chunks(each(1, 715)) {
    reader.push(piece, edit output)
    expect output.doubtful == whole_blocks(1, last).filter(at => at < 8 * output.bytes.size)
  }

  reader.finish()
  expect output == Output { bytes, doubtful: whole_blocks(1, last) }
}

test "a strip with dropouts has no wrong bit that isn't doubtful" {
  bytes = random_bytes(16_000, 10)
  channel = each(Channel.lorentzian(2.5, 20.0), Channel.gaussian(1.0, 20.0))
  var samples = channel.read(encode(bytes))
  for start in 1000..samples.size - 200 by 2000 {
    samples = overwritten(samples, start, blank_tape(channel, 100, start))
  }

  output = decode(samples)
  wrong = wrong_positions(bytes, output.bytes)
  expect wrong.size > 3000 and Set.of(output.doubtful).has_all(Set.of(wrong))

  // Each of the 65 dropouts touches at most three blocks.
  expect output.doubtful.size <= 65 * 3 * 64
}

test "a dropout in the preamble makes every position doubtful" {
  expect decode_both_ways(overwritten(strip_a(), 100, silence(100)))
    == Output { bytes: copy digits.bytes, doubtful: whole_blocks(0, 4) }
}

test "a preamble has a dropout once 64 of its samples have less than an eighth of its variance" {
  (size, doubtful) = each((57, List<Int>()), (58, whole_blocks(0, 4)))
  expect decode_both_ways(overwritten(plain_head.read(encode(digits)), 100, silence(size)))
    == Output { bytes: copy digits.bytes, doubtful }
}
