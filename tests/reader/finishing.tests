// Where a reader can finish, and where it reports that the strip was cut short.

import random
import smear { Output, Reader, Writer, decode, encode }
import /core/layout
import /simulation { Channel }
import /tests/helpers/checks { can_finish, decode_both_ways }
import /tests/helpers/plain_ending { plain_explains_half, plain_misread }
import /tests/helpers/strips {
  SmallTap, blank_tape, digits, overwritten, peaked_head, plain_head, random_bytes, roughened,
  silence, strip_a,
}

test "a strip that's cut short is reported" {
  samples = Channel.lorentzian(2.5, 20.0).read(encode("12345678"))
  expect decode(samples[..each(0, 65, 324, 325, 326, 391, 454)]) fails :cut_short
}

test "a strip is reported if its writer never finished" {
  var bits = List<Bool>()
  var strip = Writer.start(edit bits)
  strip.write("The last block never comes back.", edit bits)
  expect decode(Channel.lorentzian(2.5, 20.0).read(bits)) fails :cut_short
}

// Stopping sooner loses bytes, and going on over blank tape or noise adds some that nobody wrote.
test "a reader can finish at a strip's last sample, and at no other" (
  bytes: List<u8>,
  taps: [SmallTap; 6],
  offset: SmallTap,
  seed: Int,
) {
  if taps.all(tap => tap == 0) { return }  // This head has no preamble to find.

  signal = F64(taps.sum(tap => tap * tap)).sqrt()
  noise = each(0.0, signal / 8.0)
  channel = Channel { taps: taps.map(tap => F64(tap)), offset: F64(offset), noise }
  strip = channel.read(encode(bytes), seed)
  beyond = blank_tape(Channel { ..channel, noise: each(noise, signal) }, 200, seed)

  var reader = Reader.new(), output = Output {}
  for at, sample in strip + beyond {
    reader.push([sample], edit output)
    expect can_finish(reader) == (at + 1 == strip.size)
  }
}

test "a whole strip is accepted in very loud noise, unless its postamble explains too little" (
  seed: Int,
) {
  channel = each(Channel.lorentzian(2.5, 3.0), Channel.gaussian(1.0, 3.0))
  samples = channel.read(encode(random_bytes(16, seed)), seed)
  if plain_misread(samples, encode("")[325..]) <= 10 or plain_explains_half(samples) {
    expect decode(samples).bytes.size == 16
  } else {
    expect decode(samples) fails :cut_short
  }
}

test "a cut is reported even in loud noise" {
  channel = each(Channel.lorentzian(2.5, 6.0), Channel.gaussian(1.0, 6.0))
  samples = channel.read(encode(random_bytes(160, 8)))
  expect decode(samples[..325 + 65 * each(1..=20)]) fails :cut_short
}

test "a preamble alone is never a whole strip, however loud the noise" {
  expect decode(Channel.lorentzian(2.5, 2.0).read(layout.preamble)) fails :cut_short
}

test "a whole strip is accepted in spite of a spike or drift in its postamble" {
  bytes = random_bytes(16, 9)
  var samples = Channel.lorentzian(2.5, 30.0).read(encode(bytes))
  (gain, offset, spike) = each((1.0, 0.0, 20_000), (0.7, 0.0, 0), (1.5, 0.0, 0), (1.0, 3000.0, 0))
  end = samples.size
  for n in end - 55..end {
    samples[n] = i16((F64(samples[n]) * gain + offset).to_int_clamped(-32_768, 32_767))
  }

  samples[end - 30] += i16(spike)
  expect decode(samples).bytes == bytes
}

test "a cut is reported after a spike in the preamble" {
  var samples = Channel { taps: [2000.0] }.read(encode(digits))
  samples[100] = 30_000
  expect decode_both_ways(samples) == Output { bytes: copy digits.bytes }
  expect decode_both_ways(samples[..each(390, 455, 520, 585, 650)]) fails :cut_short
}

test "blank tape isn't the postamble after a dropout in the preamble" {
  samples = overwritten(strip_a(), 100, silence(100))
  expect decode_both_ways(samples).bytes == digits.bytes

  (size, blank) = each((520, 650), (715, 130))
  expect decode_both_ways(samples[..size] + silence(blank)) fails :cut_short
}

test "blank tape isn't the postamble in loud noise" {
  samples = Channel.gaussian(1.0, 5.0).read(encode(digits))
  expect decode_both_ways(samples).bytes.size == 40
  expect decode_both_ways(samples[..520] + silence(650)) fails :cut_short
}

test "a postamble with twelve bits misread has to meet the limits on both noise and variance" {
  (roughness, size, is_whole) = each(
    (540, 400, true),
    (540, 500, false),
    (540, 1000, false),
    (320, 200, true),
    (300, 200, false),
  )

  var samples = roughened(plain_head.read(encode(digits)), i16(roughness))
  for edit sample in samples[660..672] {
    sample = i16(if sample > 0 { -size } else { size })
  }

  if is_whole {
    expect decode_both_ways(samples).bytes == digits.bytes
  } else {
    expect decode_both_ways(samples) fails :cut_short
  }
}

// Overwrites a stretch of the preamble, from one sample to half of it, with any level and noise.
fn with_damaged_preamble(take samples: List<i16>, seed: Int) -> List<i16> {
  var rng = random.new(seed)
  size = [1, rng.between(2, 160), rng.between(50, 80)][rng.below(3)]
  offset = [0.0, 0.0, 4000.0 * rng.normal(), 30_000.0 * rng.normal()][rng.below(4)]
  noise = [0.0, 400.0, 1200.0, 6000.0][rng.below(4)]
  at = rng.between(0, 325 - size)
  overwritten(samples, at, blank_tape(Channel { taps: [], offset, noise }, size, seed))
}

test "no damage to the preamble lets a reader finish anywhere but at the strip's end" (seed: Int) {
  channel = each(Channel.lorentzian(2.5, 20.0), Channel.gaussian(1.0, 20.0), peaked_head)
  strip = with_damaged_preamble(channel.read(encode(digits), seed), seed)
  beyond = blank_tape(channel, 195, seed)

  var reader = Reader.new(), output = Output {}
  for at, sample in strip + beyond {
    reader.push([sample], edit output) catch :no_preamble { return }
    if at + 1 != strip.size { expect reader.finish() fails :cut_short }
  }
}

test "silence is never the postamble, whatever the head and the noise" (
  taps: [SmallTap; 6],
  level: SmallTap,
  seed: Int,
) {
  noise = F64(taps.sum(tap => tap * tap)).sqrt() * each(0.0, 0.6, 0.9)
  strip = Channel { taps: taps.map(tap => F64(tap)), noise }.read(encode(digits), seed)

  var reader = Reader.new(), output = Output {}
  reader.push(strip[..each(325, 520, 715)], edit output) catch :no_preamble { return }
  for _ in 0..3 {
    reader.push([i16(level); 65], edit output)
    expect reader.finish() fails :cut_short
  }
}
