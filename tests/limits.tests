// What a reader and a scanner each make of samples that lie at the limits in README.md.

import smear { Output, Strip, decode, encode, scan_both_ways }
import /simulation { Channel }
import /tests/helpers/checks {
  decode_both_ways, pulse_at, read_anew, whole_blocks, wrong_positions,
}
import /tests/helpers/expected { cut, plain_pulse, whole }
import /tests/helpers/strips {
  digits, overwritten, peaked_head, silence, strip_a, strip_b, strip_c,
}

test "a reader takes two strips back to back for one, and a scanner doesn't" {
  capture = strip_a() + strip_b()
  output = decode_both_ways(capture)
  expect output.bytes.size == 96 and output.bytes.starts_with(digits) and output.patches.size == 2
  expect output.doubtful == whole_blocks(7, 7) + whole_blocks(9, 9)
  expect scan_both_ways(capture) == [whole(0, 715, digits), whole(715, 1170, "Smeared!")]
}

test "a strip that has lost 65 samples reads as whole, with wrong bytes and no doubts" {
  samples = strip_c()[..520] + strip_c()[585..]
  output = decode_both_ways(samples)
  expect output.bytes.size == 312 and output.bytes.starts_with(digits.bytes[..16])
  expect output.doubtful.is_empty() and output.patches.is_empty()
  expect wrong_positions(digits.repeat(8).bytes[..312], output.bytes).size == 1149
  expect scan_both_ways(samples) == [whole(0, 2925, output.bytes)]
}

test "a strip that has lost one sample is cut short" {
  samples = strip_c()[..520] + strip_c()[521..]
  expect read_anew(samples).bytes.size == 312
  expect decode_both_ways(samples) fails :cut_short
  expect scan_both_ways(samples).map(strip => (strip.start, strip.end, strip.is_whole))
    == [(0, 2989, false)]
}

test "through a head whose pulse comes late, a scanner needs run-out and a reader doesn't" {
  samples = Channel { taps: [0.0, 0.0, 1000.0] }.read(encode(digits) + [false; 5])
  expect decode_both_ways(samples[..715]).bytes == digits.bytes

  (size, expected) = each(
    (715, cut(2, 715, digits.bytes[..32])),
    (716, cut(2, 716, digits.bytes[..32])),
    (717, whole(2, 717, digits)),
    (720, whole(2, 717, digits)),
  )

  expect scan_both_ways(samples[..size]) == [Strip { ..expected, pulse: plain_pulse }]
}

test "one spike can ruin a postamble for a scanner, and not for a reader" {
  samples = overwritten(strip_a(), 662, [32_767])
  expect decode_both_ways(samples) == Output { bytes: copy digits.bytes }
  expect scan_both_ways(samples) == [cut(0, 715, digits)]
}

test "a strip that passes the head backward has no preamble" {
  samples = strip_a().reversed()
  expect decode(samples) fails :no_preamble
  expect scan_both_ways(silence(1000) + samples + silence(1000)).is_empty()
}

// Strip A's worth of samples, starting this many too early.
fn started_early(lead: Size) -> List<i16> { silence(lead) + strip_a()[..715 - lead] }

fn noise_of(samples: [i16]) -> F64 {
  pulse = pulse_at(samples, 0) else panic("a reader accepts the preamble")
  pulse.noise.round()
}

test "a reader that starts one sample early reads the strip right, and measures more noise" {
  expect decode_both_ways(started_early(1)) == Output { bytes: copy digits.bytes }
  expect noise_of(started_early(1)) == 600.0
}

test "a reader that starts two samples early finishes, with wrong bits that aren't doubtful" {
  output = decode_both_ways(started_early(2))
  wrong = wrong_positions(digits, output.bytes)
  expect output.patches.size == 3 and wrong.size == 18
  expect wrong.count(at => not output.doubtful.has(at)) == 6
  expect noise_of(started_early(2)) == 1712.0
}

test "a reader that starts three samples early refuses the strip" {
  expect decode(started_early(3)) fails :no_preamble
}

test "a strip that's partly recorded over, exactly in step, reads as whole" {
  (newer, older) = (encode("b".repeat(40)), encode("a".repeat(40)))
  samples = peaked_head.read(newer[..520] + older[520..])
  mixed = "b".repeat(24) + "a".repeat(16)
  expect decode_both_ways(samples) == Output { bytes: copy mixed.bytes }
  expect scan_both_ways(samples) == [whole(0, 715, mixed)]
}
