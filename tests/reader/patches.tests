// How a reader patches a block whose parity fails, and which bits it then doubts.

import smear { Output, Patch, decode, encode }
import /simulation { Channel }
import /tests/helpers/checks { wrong_positions }
import /tests/helpers/strips { random_bytes, written_as }

// Returns samples that lie between two readings of a strip, a little nearer to the one that has
// these bits flipped. Places count from the end of the preamble.
fn misleading(bytes: [u8], places: [Int]) -> List<i16> {
  channel = Channel.lorentzian(2.5, 40.0)
  right = encode(bytes)
  var wrong = copy right
  for place in places { wrong[325 + place] = not wrong[325 + place] }
  (near, far) = (channel.read(wrong), channel.read(right))
  List.filled_by(near.size, n => i16((11 * Int(near[n]) + 9 * Int(far[n])) / 20))
}

test "a misread bit is patched, wherever it is in a block" {
  bytes = random_bytes(24, 2)
  start = each(0..65)
  output = decode(misleading(bytes, [65 + start]))
  expect output.bytes == bytes
  expect output.patches == [Patch { block: 1, start, pattern: 0b1 }]
  expect output.doubtful == if start < 64 { [64 + start] } else { [] }
}

test "three misread bits are patched together, in the first block and the last" {
  // A head only confuses three bits if they alternate, so these bytes are written as 1010…, up to
  // and including the parity bit.
  bytes = written_as(0x5554_5555_5555_5555, 3)
  (block, start) = (each(0, 2), each(0, 30, 62))
  at = 65 * block + start
  output = decode(misleading(bytes, [at, at + 1, at + 2]))
  expect output.bytes == bytes
  expect output.patches == [Patch { block, start, pattern: 0b111 }]
}

test "a block that passes isn't patched, even if it's wrong" {
  var bytes = random_bytes(8, 4)
  output = decode(misleading(bytes, [8, 40]))
  bytes[1] ^= 1
  bytes[5] ^= 1
  expect output.bytes == bytes and output.patches.is_empty()
}

test "patching mends most of a noisy strip's mistakes" {
  bytes = random_bytes(16_000, 5)
  output = decode(Channel.lorentzian(2.0, 10.5).read(encode(bytes)))
  expect output.patches.size > 40
  expect wrong_positions(bytes, output.bytes).size < output.patches.size / 2
}

test "a clean strip has no doubts or patches" {
  channel = each(Channel.lorentzian(2.5, 30.0), Channel.gaussian(1.0, 30.0))
  bytes = random_bytes(800, 6)
  expect decode(channel.read(encode(bytes))) == Output { bytes }
}

test "most wrong bits are doubtful, and few right ones are" {
  bytes = random_bytes(16_000, 7)
  channel = each(Channel.lorentzian(2.5, 9.5), Channel.gaussian(1.0, 13.5))
  output = decode(channel.read(encode(bytes)))
  wrong = wrong_positions(bytes, output.bytes)
  expect wrong.size > 50
  expect wrong.count(at => output.doubtful.has(at)) > wrong.size * 2 / 3
  expect output.doubtful.size < 8 * bytes.size / 25
  expect output.doubtful.is_sorted()
}
