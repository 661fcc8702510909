// Where a scanned strip ends, and whether it's whole. Ending on blank tape has a file of its own.

import smear { Strip, decode, encode, scan, scan_both_ways }
import /core/layout
import /simulation { Channel }
import /tests/helpers/checks { decode_both_ways, pulse_at, whole_blocks }
import /tests/helpers/expected { cut, damaged, plain_pulse, whole }
import /tests/helpers/strips {
  digits, overwritten, peaked_head, plain_head, silence, strip_a, strip_b, with_misread_postamble,
  written_as,
}

test "a scanned strip is whole with four bits of its postamble misread" {
  expect scan_both_ways(with_misread_postamble(663))
    == [Strip { ..whole(0, 715, digits), pulse: plain_pulse }]
}

test "a scanned strip runs on into blank tape with five bits of its postamble misread" {
  capture = with_misread_postamble(664)
  expect scan_both_ways(capture) == [
    Strip { ..damaged(cut(0, 915, digits), capture, 64, whole_blocks(5, 7)), pulse: plain_pulse },
  ]
}

test "a strip is cut short at the capture's end" {
  expect scan_both_ways(strip_a()[..325]) == [cut(0, 325)]
  expect scan_both_ways(strip_a()[..714]) == [cut(0, 714, digits.bytes[..32])]
}

test "a strip that's recorded over is cut short, even in its preamble" {
  expect scan_both_ways(strip_a()[..600] + strip_b())
    == [cut(0, 610, digits.bytes[..24]), whole(600, 1055, "Smeared!")]

  // The first pulse still comes from 325 samples, though the last 65 are the second strip's.
  capture = strip_a()[..260] + strip_b()
  pulse = pulse_at(capture, 0) else panic("most of the preamble is there")
  expect scan_both_ways(capture) == [Strip { ..cut(0, 270), pulse }, whole(260, 715, "Smeared!")]
}

test "a strip may end whole with the next one's tenth sample, and no later" {
  expect scan_both_ways(strip_a()[..705] + strip_b())
    == [whole(0, 715, digits), whole(705, 1160, "Smeared!")]
  expect scan_both_ways(strip_a()[..704] + strip_b())
    == [cut(0, 714, digits.bytes[..32]), whole(704, 1159, "Smeared!")]
}

// Strip A twice, with a dropout over the first one's end and the second one's start.
fn ruined_pair(head: Channel) -> List<i16> {
  strip = head.read(encode(digits))
  overwritten(strip + strip, 690, silence(210))
}

test "a strip is cut short by the end of a preamble that the search missed" {
  capture = ruined_pair(peaked_head)
  first = damaged(cut(0, 1040, digits), capture, 80, whole_blocks(5, 9))
  expect scan_both_ways(capture) == [first]
  expect scan_both_ways(capture + strip_b()) == [first, whole(1430, 1885, "Smeared!")]

  // A reader doesn't look for it.
  expect decode_both_ways(capture).bytes.size == 128
}

test "a missed preamble's end cuts a strip short with four bits misread, and not with five" {
  (last, end, is_whole, size) = each((983, 1040, false, 80), (984, 1430, true, 128))
  var capture = ruined_pair(plain_head)
  for n in 980..=last { capture[n] = -capture[n] }
  strips = scan_both_ways(capture)
  expect strips.map(strip => (strip.start, strip.end, strip.is_whole, strip.output.bytes.size))
    == [(0, end, is_whole, size)]
}

test "data that imitates a postamble or a preamble fools a scanner, but not a reader" {
  ending = written_as(layout.postamble.payload, 2)
  expect decode(peaked_head.read(encode(ending))).bytes == ending
  expect scan(peaked_head.read(encode(ending))) == [whole(0, 390)]

  var starting = List<u8>()
  for number, bits in layout.preamble.chunks(65) {
    payload = List.filled_by(64, at => u64(bits[at]) << at).sum()
    starting.put_le64(layout.scramble(payload, number))
  }

  expect decode(peaked_head.read(encode(starting))).bytes == starting
  expect scan(peaked_head.read(encode(starting))).map(strip => (strip.start, strip.end))
    == [(0, 335), (325, 715)]
}

test "data that imitates just the end of a preamble fools a scanner, even on a clean strip" {
  payload = List.filled_by(64, at => u64(layout.preamble[260 + at]) << at).sum()
  var bytes = copy digits.bytes[..8]
  bytes.put_le64(layout.scramble(payload, 1))
  expect decode(peaked_head.read(encode(bytes))).bytes == bytes
  expect scan_both_ways(peaked_head.read(encode(bytes))) == [cut(0, 455, digits.bytes[..8])]
}
