// What a reader gives out for a sound strip, when it does, and which strips it refuses.

import smear { Output, Reader, decode, delay, encode }
import /core/layout
import /simulation { Channel }
import /tests/helpers/strips { SmallTap, random_bytes, written_as }

test "a clean strip reads back, whatever the pulse" (
  bytes: List<u8>,
  taps: [SmallTap; 6],
  offset: SmallTap,
) {
  samples = Channel { taps: taps.map(tap => F64(tap)), offset: F64(offset) }.read(encode(bytes))
  if taps.all(tap => tap == 0) {
    expect decode(samples) fails :no_preamble
  } else {
    expect decode(samples).bytes == bytes + List.filled(bytes.size.round_up(8) - bytes.size, u8(0))
  }
}

test "long runs of one byte read back through heads that can't tell such runs apart" {
  bytes = List.filled(800, each(u8(0), 0xff, 0x55))
  channel =
    each(Channel.lorentzian(2.5, 16.0), Channel { taps: [900.0, 1800.0, 900.0], noise: 300.0 })
  expect decode(channel.read(encode(bytes))).bytes == bytes
}

// These heads can barely tell such a strip from one with the opposite bits, or with its bits
// rotated. Rounding once favored the wrong reading, by a little on each sample, until it won.
test "a clean strip reads back even if its bits repeat from end to end" {
  (zeros, fives) = (u64(0), u64(0x318c_6318_c631_8c63))
  (payload, taps) = each(
    (zeros, [-3014.0, 3728.0, 360.0, 2612.0, -1565.0, -2193.0]),
    (zeros, [261.0, 1405.0, -2339.0, 1177.0, 1200.0, -1671.0]),
    (fives, [-1584.0, -2906.0, -2936.0, -2919.0, -2903.0, -1379.0]),
    (fives, [1803.0, 3637.0, 3624.0, 3623.0, 3615.0, 1817.0]),
  )

  bytes = written_as(payload, 256)
  expect decode(Channel { taps }.read(encode(bytes))).bytes == bytes
}

test "each block comes out exactly one delay after its last sample" {
  bytes = random_bytes(40, 1)
  var reader = Reader.new(), output = Output {}
  for at, sample in Channel.lorentzian(2.5, 20.0).read(encode(bytes)) {
    reader.push([sample], edit output)
    expect output.bytes == bytes[..8 * (max(at + 1 - 325 - delay, 0) / 65)]
    expect (reader.pulse() is none) == (at + 1 < 325)
  }
}

test "splitting the samples never changes the output" (sizes: List<u8>, seed: Int) {
  samples = Channel.lorentzian(2.5, 7.0).read(encode(random_bytes(80, seed)), seed)
  var reader = Reader.new(), output = Output {}, at = 0
  for size in sizes {
    end = min(at + size, samples.size)
    reader.push(samples[at..end], edit output)
    at = end
  }

  reader.push(samples[at..], edit output)
  reader.finish()
  expect output == decode(samples)
}

test "a strip with no preamble is refused from its last sample on" {
  var reader = Reader.new(), output = Output {}
  reader.push(List.filled(324, i16(5)), edit output)
  expect reader.push([5], edit output) fails :no_preamble

  good = Channel.lorentzian(2.5, 20.0).read(encode("too late"))
  expect reader.push(good, edit output) fails :no_preamble
  expect reader.finish() fails :no_preamble
  expect output == Output {} and reader.pulse() is none
}

test "a reader refuses a preamble that's drowned in noise, and reports one that isn't" {
  var reader = Reader.new(), output = Output {}
  expect reader.push(
    Channel.lorentzian(2.5, -2.0).read(layout.preamble),
    edit output,
  ) fails :no_preamble

  channel = Channel { ..Channel.lorentzian(2.5, 2.0), offset: 3000.0 }
  reader = Reader.new()
  reader.push(channel.read(layout.preamble), edit output)
  learned = reader.pulse() else panic("the preamble was found")
  for k, tap in channel.taps { expect (learned.taps[k] - tap).abs() < channel.noise / 4.0 }
  expect (learned.offset - channel.offset).abs() < channel.noise / 4.0
  expect 0.85 < learned.noise / channel.noise < 1.15
}

test "any samples can follow a preamble" (samples: List<i16>) {
  var reader = Reader.new(), output = Output {}
  reader.push(Channel.gaussian(1.0, 20.0).read(layout.preamble), edit output)
  for _ in 0..65 { reader.push(samples, edit output) }
  expect output.bytes.size == 8 * max(samples.size - 1, 0)
}
