import random
import /core/plain
import /simulation { Channel }
import /tests/helpers/checks { decode_both_ways, has_fixed_size, pulse_at, read_anew, whole_blocks }
import /tests/helpers/strips {
  alternating, blank_tape, digits, hiss, overwritten, peaked_head, plain_head, random_bytes,
  replaced, silence, strip_a, strip_b, strip_c, written_as,
}

// README.md lists these, and their order settles ties.
expect patterns.map(pattern => pattern.to_radix(2, 1)).join(" ")
  == "1 11 101 111 1001 1111 10101 11011 11111"

expect has_fixed_size(Reader.new())

const peaked_pulse = Pulse {
  taps: [600.0, 1600.0, 1800.0, -1800.0, -1600.0, -600.0],
  offset: 0.0,
  noise: 0.0,
}

const plain_pulse = Pulse { taps: [1000.0, 0.0, 0.0, 0.0, 0.0, 0.0], offset: 0.0, noise: 0.0 }

// A clean strip from the peaked head, with no doubts or patches.
fn whole(start: Int, end: Int, bytes: [u8] = "") -> Strip {
  Strip { start, end, is_whole: true, pulse: peaked_pulse, output: Output { bytes } }
}

fn cut(start: Int, end: Int, bytes: [u8] = "") -> Strip {
  Strip { ..whole(start, end, bytes), is_whole: false }
}

// A damaged block's bytes are whatever a reader gives. So this checks that a reader gives `size`
// bytes for the strip, which start with those that are known, and takes all but the doubts from it.
fn damaged(known: Strip, capture: [i16], size: Int, take doubtful: List<Int>) -> Strip {
  output = read_anew(capture[known.start..known.end])
  expect output.bytes.size == size and output.bytes.starts_with(known.output.bytes)
  pulse = pulse_at(capture, known.start) else panic("a reader accepts the preamble")
  Strip { ..known, pulse, output: Output { ..output, doubtful } }
}

// Scans by the one call, and checks that one sample at a time gives the same, and that each strip
// holds what a new reader gives.
fn scan_both_ways(capture: [i16]) -> List<Strip> {
  var scanning = Scanner.new(), events = List<Event>()
  for sample in capture { scanning.push([sample], edit events) }
  scanning.finish(edit events)
  strips = scan(capture)
  expect strips_of(events) == strips
  for strip in strips {
    expect strip.output == read_anew(capture[strip.start..strip.end])
  }

  strips
}

test "a strip is found in the middle of silence" {
  capture = silence(1000) + strip_a() + silence(500)
  expect List.filled_by(20, n => 990 + n).filter(start => pulse_at(capture, start) is not none)
    == [998, 999, 1000, 1001, 1002, 1003]
  expect scan_both_ways(capture) == [whole(1000, 1715, digits)]
}

test "a spike near either end of the preamble doesn't move the start" {
  (at, spike) = each((6, -32_768), (323, 32_767))
  var capture = silence(1000) + strip_a() + silence(500)
  capture[1000 + at] = i16(spike)
  pulse = pulse_at(capture, 1000) else panic("a reader accepts it")
  expect scan_both_ways(capture) == [Strip { ..whole(1000, 1715, digits), pulse }]
}

test "nor does a spike at any other of its samples" {
  var capture = silence(1000) + strip_a() + silence(500)
  capture[1000 + each(0..325)] = each(i16(-32_768), 32_767)
  expect scan_both_ways(capture).map(strip => (strip.start, strip.output.bytes))
    == [(1000, copy digits.bytes)]
}

// These are the samples that some of the six starts learn from, and others don't.
test "no start wins by leaving a spike out, if a reader gets the strip right" (seed: Int) {
  channel = each(Channel.lorentzian(2.5, 25.0), Channel.gaussian(1.0, 25.0))
  bytes = random_bytes(40, seed)
  var capture = channel.read(List.filled(20, false) + encode(bytes) + [false; 5], seed)
  var rng = random.new(seed)
  at = 20 + (rng.between(-4, 9) + 325) % 325
  capture[at] = each(i16(-32_768), 32_767)
  if read_anew(capture[20..735]) == (Output { bytes }) {
    expect scan(capture).map(strip => (strip.is_whole, strip.output.bytes)) == [(true, bytes)]
  }
}

test "strips that are back to back each learn their own pulse" {
  third = Channel { taps: [-1000.0], offset: 5000.0 }.read(encode("Smeared!"))
  pulse = Pulse { taps: [-1000.0, 0.0, 0.0, 0.0, 0.0, 0.0], offset: 5000.0, noise: 0.0 }
  expect scan_both_ways(strip_a() + peaked_head.read(encode("")) + third)
    == [whole(0, 715, digits), whole(715, 1105), Strip { ..whole(1105, 1560, "Smeared!"), pulse }]
}

test "a strip that's recorded over is cut short, even in its preamble" {
  expect scan_both_ways(strip_a()[..600] + strip_b())
    == [cut(0, 610, digits.bytes[..24]), whole(600, 1055, "Smeared!")]

  // The first pulse still comes from 325 samples, though the last 65 are the second strip's.
  capture = strip_a()[..260] + strip_b()
  pulse = pulse_at(capture, 0) else panic("most of the preamble is there")
  expect scan_both_ways(capture) == [Strip { ..cut(0, 270), pulse }, whole(260, 715, "Smeared!")]
}

test "a strip may end whole with the next one's tenth sample, and no later" {
  expect scan_both_ways(strip_a()[..705] + strip_b())
    == [whole(0, 715, digits), whole(705, 1160, "Smeared!")]
  expect scan_both_ways(strip_a()[..704] + strip_b())
    == [cut(0, 714, digits.bytes[..32]), whole(704, 1159, "Smeared!")]
}

// The digits through the plain head, with the samples from 660 to `last` negated, and then silence.
fn with_misread_postamble(last: Int) -> List<i16> {
  var samples = plain_head.read(encode(digits))
  for n in 660..=last { samples[n] = -samples[n] }
  samples + silence(200)
}

test "a scanned strip is whole with four bits of its postamble misread" {
  expect scan_both_ways(with_misread_postamble(663))
    == [Strip { ..whole(0, 715, digits), pulse: plain_pulse }]
}

test "a scanned strip runs on into blank tape with five bits of its postamble misread" {
  capture = with_misread_postamble(664)
  expect scan_both_ways(capture) == [
    Strip { ..damaged(cut(0, 915, digits), capture, 64, whole_blocks(5, 7)), pulse: plain_pulse },
  ]
}

test "a later strip's doubts and patches count from its own first block" {
  second = overwritten(strip_a(), 470, silence(100))
  output = Output {
    bytes: replaced(16, "36f7f67fe7a23bf9137eb38d5747"),
    doubtful: whole_blocks(2, 3),
    patches: [Patch { block: 2, start: 14, pattern: 0b1 }],
  }

  expect scan_both_ways(strip_b() + silence(77) + second)
    == [whole(0, 455, "Smeared!"), Strip { ..whole(532, 1247), output }]
}

test "a capture with no whole preamble has no strip" {
  capture = each(
    silence(0),
    silence(10_000),
    List.filled(10_000, i16(-32_768)),
    copy strip_a()[400..],
    copy strip_a()[..324],
  )

  expect scan_both_ways(capture).is_empty()
}

test "a strip is cut short at the capture's end" {
  expect scan_both_ways(strip_a()[..325]) == [cut(0, 325)]
  expect scan_both_ways(strip_a()[..714]) == [cut(0, 714, digits.bytes[..32])]
}

test "a strip that runs into hiss is cut short with its sixteenth flat block" {
  capture = strip_a()[..600] + hiss(10_000)
  expect scan_both_ways(capture)
    == [damaged(cut(0, 1690, digits.bytes[..32]), capture, 160, whole_blocks(4, 19))]
}

test "the search goes on after a strip is cut short by silence" {
  capture = with_misread_postamble(664)[..715] + silence(5000) + strip_b()
  expect scan_both_ways(capture) == [
    damaged(cut(0, 1755, digits), capture, 168, whole_blocks(5, 20)),
    whole(5715, 6170, "Smeared!"),
  ]
}

test "a strip outlasts 15 flat blocks, and only a reader gets what follows 16" {
  var capture = overwritten(strip_c(), 485, hiss(915))
  expect scan_both_ways(capture) == [damaged(whole(0, 2990), capture, 320, whole_blocks(2, 16))]

  capture = overwritten(strip_c(), 485, hiss(980))
  expect scan_both_ways(capture) == [damaged(cut(0, 1560), capture, 144, whole_blocks(2, 17))]
  bytes = decode(capture).bytes
  expect bytes.size == 320 and bytes[144..] == digits.repeat(8).bytes[144..]
}

test "a sound block sets the count of flat ones back to zero" {
  capture = overwritten(overwritten(strip_c(), 485, hiss(915)), 1525, hiss(915))
  expect scan_both_ways(capture)
    == [damaged(whole(0, 2990), capture, 320, whole_blocks(2, 16) + whole_blocks(18, 32))]
}

test "a block that only fits badly doesn't count as flat, and sets the count back too" {
  var capture = overwritten(strip_c(), 485, alternating(1955, 20_000))
  expect scan_both_ways(capture) == [damaged(whole(0, 2990), capture, 320, whole_blocks(2, 32))]

  capture = overwritten(overwritten(capture, 485, hiss(915)), 1525, hiss(915))
  expect scan_both_ways(capture) == [damaged(whole(0, 2990), capture, 320, whole_blocks(2, 32))]
}

test "wherever a dropout is in the preamble, a reader and a scanner doubt every position" (
  lead: u8,
  seed: Int,
) {
  var rng = random.new(seed)
  channel = each(Channel.lorentzian(2.5, 20.0), Channel.gaussian(1.0, 20.0))
  size = rng.between(70, 110)
  at = rng.between(5, 325 - size)
  strip = overwritten(channel.read(encode(rng.bytes(40)), seed), at, blank_tape(channel, size, at))

  expect read_anew(strip).doubtful == whole_blocks(0, 4)
  expect scan_both_ways(silence(lead) + strip + silence(5)).map(found => found.output.doubtful)
    == [whole_blocks(0, 4)]
}

test "a dropout in the preamble makes every block doubtful, and none of them flat" {
  capture = overwritten(strip_c(), 100, silence(100))
  expect scan_both_ways(capture)
    == [damaged(whole(0, 2990, digits.repeat(8)), capture, 320, whole_blocks(0, 39))]
}

test "a strip is whole if its sixteenth flat block is its last, and not if one more follows" {
  var capture = overwritten(strip_c(), 1915, hiss(980))
  expect scan_both_ways(capture) == [damaged(whole(0, 2990), capture, 320, whole_blocks(24, 39))]

  capture = overwritten(strip_c(), 1850, hiss(980))
  expect scan_both_ways(capture) == [damaged(cut(0, 2925), capture, 312, whole_blocks(23, 38))]
}

test "a strip ends once, whether the next one cuts it short before blank tape does, or with it" {
  (gap, end, blocks) = each((1079, 1689, 19), (1080, 1690, 20), (1081, 1690, 20))
  capture = strip_a()[..600] + hiss(gap) + strip_b()
  expect scan_both_ways(capture) == [
    damaged(cut(0, end), capture, 8 * blocks, whole_blocks(4, blocks - 1)),
    whole(600 + gap, 1055 + gap, "Smeared!"),
  ]
}

test "each strip counts its flat blocks from zero" {
  capture = strip_a()[..600] + hiss(700) + strip_a()[..325] + hiss(5000)
  expect scan_both_ways(capture) == [
    damaged(cut(0, 1310), capture, 112, whole_blocks(4, 13)),
    damaged(cut(1300, 2730), capture, 128, whole_blocks(0, 15)),
  ]
}

test "blank tape cuts a strip short before the capture's end does, even as it's finished" {
  size = each(1689, 1690, 1691, 1755, 2024, 2025)
  capture = strip_a()[..600] + hiss(size - 600)
  expect scan_both_ways(capture).map(strip => strip.end) == [min(size, 1690)]
}

// Strip A twice, with a dropout over the first one's end and the second one's start.
fn ruined_pair(head: Channel) -> List<i16> {
  strip = head.read(encode(digits))
  overwritten(strip + strip, 690, silence(210))
}

test "a strip is cut short by the end of a preamble that the search missed" {
  capture = ruined_pair(peaked_head)
  first = damaged(cut(0, 1040, digits), capture, 80, whole_blocks(5, 9))
  expect scan_both_ways(capture) == [first]
  expect scan_both_ways(capture + strip_b()) == [first, whole(1430, 1885, "Smeared!")]

  // A reader doesn't look for it.
  expect decode_both_ways(capture).bytes.size == 128
}

test "four bits of that preamble's end may be misread, and no more" {
  (last, end, is_whole, size) = each((983, 1040, false, 80), (984, 1430, true, 128))
  var capture = ruined_pair(plain_head)
  for n in 980..=last { capture[n] = -capture[n] }
  strips = scan_both_ways(capture)
  expect strips.map(strip => (strip.start, strip.end, strip.is_whole, strip.output.bytes.size))
    == [(0, end, is_whole, size)]
}

// The first 20 blocks are written as one long run, whose last flat stretch reaches the next too.
fn flat_data() -> List<u8> { written_as(0, 20) + digits.bytes }

test "a clean strip reads back, though its own data makes 16 flat blocks in a row" {
  capture = each(peaked_head, plain_head).read(encode(flat_data()))
  for block in 0..25 { expect plain.is_flat(capture, block) == (block <= 20) }
  expect scan_both_ways(capture)
    == [damaged(whole(0, 2015, flat_data()), capture, 200, whole_blocks(0, 20))]
}

test "flat data cuts a strip short as soon as one of its samples is off" {
  (at, end) = each((100, 1430), (400, 1430), (1429, 1430), (1430, 1495), (1754, 1755), (1755, 2015))
  var capture = plain_head.read(encode(flat_data()))
  capture[at] += 1
  expect scan_both_ways(capture).map(strip => (strip.end, strip.is_whole)) == [(end, end == 2015)]
}

test "silence that continues a clean strip exactly can't be told from its data" {
  capture = strip_a()[..325] + silence(2015 - 325)
  expect capture == peaked_head.read(encode(written_as(0, 26)))[..2015]
  expect scan_both_ways(capture).map(strip => strip.end) == [2015]
}

test "data that imitates a postamble or a preamble fools a scanner, but not a reader" {
  ending = written_as(layout.postamble.payload, 2)
  expect decode(peaked_head.read(encode(ending))).bytes == ending
  expect scan(peaked_head.read(encode(ending))) == [whole(0, 390)]

  var starting = List<u8>()
  for number, bits in layout.preamble.chunks(65) {
    payload = List.filled_by(64, at => u64(bits[at]) << at).sum()
    starting.put_le64(layout.scramble(payload, number))
  }

  expect decode(peaked_head.read(encode(starting))).bytes == starting
  expect scan(peaked_head.read(encode(starting))).map(strip => (strip.start, strip.end))
    == [(0, 335), (325, 715)]
}

test "so does data that imitates just the end of a preamble, even on a clean strip" {
  payload = List.filled_by(64, at => u64(layout.preamble[260 + at]) << at).sum()
  var bytes = copy digits.bytes[..8]
  bytes.put_le64(layout.scramble(payload, 1))
  expect decode(peaked_head.read(encode(bytes))).bytes == bytes
  expect scan_both_ways(peaked_head.read(encode(bytes))) == [cut(0, 455, digits.bytes[..8])]
}
