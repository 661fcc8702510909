// Where a scanner finds strips, and what it reads from each.

import random
import smear { Output, Patch, Pulse, Strip, encode, scan, scan_both_ways }
import /simulation { Channel }
import /tests/helpers/checks { pulse_at, read_anew, whole_blocks }
import /tests/helpers/expected { whole }
import /tests/helpers/strips {
  blank_tape, digits, overwritten, peaked_head, random_bytes, replaced, silence, strip_a, strip_b,
}

test "a strip is found in the middle of silence" {
  capture = silence(1000) + strip_a() + silence(500)
  expect List.filled_by(20, n => 990 + n).filter(start => pulse_at(capture, start) is not none)
    == [998, 999, 1000, 1001, 1002, 1003]
  expect scan_both_ways(capture) == [whole(1000, 1715, digits)]
}

test "a capture with no whole preamble has no strip" {
  capture = each(
    silence(0),
    silence(10_000),
    List.filled(10_000, i16(-32_768)),
    copy strip_a()[400..],
    copy strip_a()[..324],
  )

  expect scan_both_ways(capture).is_empty()
}

test "a spike near either end of the preamble doesn't move the start" {
  (at, spike) = each((6, -32_768), (323, 32_767))
  var capture = silence(1000) + strip_a() + silence(500)
  capture[1000 + at] = i16(spike)
  pulse = pulse_at(capture, 1000) else panic("a reader accepts it")
  expect scan_both_ways(capture) == [Strip { ..whole(1000, 1715, digits), pulse }]
}

test "a spike at any sample of the preamble changes neither the start nor the bytes" {
  var capture = silence(1000) + strip_a() + silence(500)
  capture[1000 + each(0..325)] = each(i16(-32_768), 32_767)
  expect scan_both_ways(capture).map(strip => (strip.start, strip.output.bytes))
    == [(1000, copy digits.bytes)]
}

// The spike is in a sample that some of the six starts learn from, and others don't.
test "no start wins by leaving a spike out, if a reader gets the strip right" (seed: Int) {
  channel = each(Channel.lorentzian(2.5, 25.0), Channel.gaussian(1.0, 25.0))
  bytes = random_bytes(40, seed)
  var capture = channel.read(List.filled(20, false) + encode(bytes) + [false; 5], seed)
  var rng = random.new(seed)
  at = 20 + (rng.between(-4, 9) + 325) % 325
  capture[at] = each(i16(-32_768), 32_767)
  if read_anew(capture[20..735]) == (Output { bytes }) {
    expect scan(capture).map(strip => (strip.is_whole, strip.output.bytes)) == [(true, bytes)]
  }
}

test "strips that are back to back each learn their own pulse" {
  third = Channel { taps: [-1000.0], offset: 5000.0 }.read(encode("Smeared!"))
  pulse = Pulse { taps: [-1000.0, 0.0, 0.0, 0.0, 0.0, 0.0], offset: 5000.0, noise: 0.0 }
  expect scan_both_ways(strip_a() + peaked_head.read(encode("")) + third)
    == [whole(0, 715, digits), whole(715, 1105), Strip { ..whole(1105, 1560, "Smeared!"), pulse }]
}

test "a later strip's doubts and patches count from its own first block" {
  second = overwritten(strip_a(), 470, silence(100))
  output = Output {
    bytes: replaced(16, "36f7f67fe7a23bf9137eb38d5747"),
    doubtful: whole_blocks(2, 3),
    patches: [Patch { block: 2, start: 14, pattern: 0b1 }],
  }

  expect scan_both_ways(strip_b() + silence(77) + second)
    == [whole(0, 455, "Smeared!"), Strip { ..whole(532, 1247), output }]
}

test "wherever a dropout is in the preamble, a reader and a scanner doubt every position" (
  lead: u8,
  seed: Int,
) {
  var rng = random.new(seed)
  channel = each(Channel.lorentzian(2.5, 20.0), Channel.gaussian(1.0, 20.0))
  size = rng.between(70, 110)
  at = rng.between(5, 325 - size)
  strip = overwritten(channel.read(encode(rng.bytes(40)), seed), at, blank_tape(channel, size, at))

  expect read_anew(strip).doubtful == whole_blocks(0, 4)
  expect scan_both_ways(silence(lead) + strip + silence(5)).map(found => found.output.doubtful)
    == [whole_blocks(0, 4)]
}
