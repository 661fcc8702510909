// The heads, bytes and samples that tests are made from.

import codec
import random
import smear { encode }
import /core/layout
import /simulation { Channel }

pub const peaked_head = Channel { taps: [600.0, 1600.0, 1800.0, -1800.0, -1600.0, -600.0] }
pub const plain_head = Channel { taps: [1000.0] }

// Six of these and an offset add up to a sample that doesn't saturate.
pub type SmallTap = Int where -4000 <= it <= 4000

// These make five blocks.
pub const digits = "0123456789012345678901234567890123456789"

// The digits, with other bytes from `start` on.
pub fn replaced(start: Int, hex: Str) -> List<u8> {
  others = codec.from_hex(hex) else panic("it's hexadecimal")
  digits.bytes[..start] + others + digits.bytes[start + others.size..]
}

pub fn random_bytes(count: Size, seed: Int) -> List<u8> {
  var rng = random.new(seed)
  rng.bytes(count)
}

// Returns bytes that are written as the same payload in each block, in spite of the scrambler.
pub fn written_as(payload: u64, blocks: Size) -> List<u8> {
  List
    .filled_by(blocks, number => layout.scramble(payload, number))
    .flat_map(word => word.le_bytes())
}

// These clean strips have 715, 455 and 2,990 samples.
pub fn strip_a() -> List<i16> { peaked_head.read(encode(digits)) }
pub fn strip_b() -> List<i16> { peaked_head.read(encode("Smeared!")) }
pub fn strip_c() -> List<i16> { peaked_head.read(encode(digits.repeat(8))) }

pub fn silence(size: Size) -> List<i16> { List.filled(size, i16(0)) }

pub fn alternating(size: Size, level: i16) -> List<i16> {
  List.filled_by(size, n => if n % 2 == 0 { level } else { -level })
}

// It's quiet enough to be flat, but no pulse explains it exactly.
pub fn hiss(size: Size) -> List<i16> { alternating(size, 100) }

// What a head gives where there's no signal, which is just its offset and its noise.
pub fn blank_tape(head: Channel, size: Size, seed: Int) -> List<i16> {
  Channel { ..head, taps: [] }.read(List.filled(size, false), seed)
}

// Replaces the samples from `start` on with others. A dropout is silence, hiss or blank tape.
pub fn overwritten(take samples: List<i16>, start: Int, others: [i16]) -> List<i16> {
  samples[start..start + others.size].copy_from(others)
  samples
}

// Gives a clean strip's preamble about this much noise.
pub fn roughened(take samples: List<i16>, amount: i16) -> List<i16> {
  for n in 0..325 {
    samples[n] += if n % 2 == 0 { amount } else { -amount }
  }

  samples
}

// The digits through the plain head, with the samples from 660 to `last` negated, and then silence.
pub fn with_misread_postamble(last: Int) -> List<i16> {
  var samples = plain_head.read(encode(digits))
  for n in 660..=last { samples[n] = -samples[n] }
  samples + silence(200)
}
