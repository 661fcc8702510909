// What a scanner has to get right on captures that are drawn at random.

import random
import smear { Event, Scanner, encode, scan }
import /simulation { Channel }
import /tests/helpers/plain_scanner { plain_scan }
import /tests/helpers/strips {
  SmallTap, blank_tape, digits, overwritten, peaked_head, plain_head, written_as,
}

// Strips from all kinds of heads, which may be faint, damaged or recorded over, and gaps between.
fn any_capture(seed: Int) -> List<i16> {
  var rng = random.new(seed), capture = List<i16>()
  for _ in 0..rng.between(1, 4) {
    snr = [0.0, 1.0, 6.0, 12.0, 30.0][rng.below(5)]
    channel = [
      Channel.lorentzian(2.5, snr),
      Channel.gaussian(1.0, snr),
      Channel { taps: List.filled(rng.below(6), 0.0) + [-1000.0], offset: 5000.0 },
      Channel { taps: List.filled_by(6, _ => F64(rng.between(-30_000, 30_000))) },
    ][rng.below(4)]

    if rng.chance(0.5) { capture.extend(blank_tape(channel, rng.below(200), seed)) }

    var strip = channel.read(encode(rng.bytes(rng.below(33))), rng.below(1000))
    if rng.chance(0.3) {
      at = rng.below(strip.size - 40)
      strip = overwritten(strip, at, List.filled(40, [i16(0), 32_767, -32_768][rng.below(3)]))
    }

    if rng.chance(0.3) {
      strip[[0, 318][rng.below(2)] + rng.below(12)] = [i16(32_767), -32_768][rng.below(2)]
    }

    if rng.chance(0.1) { _ = strip.remove(rng.below(strip.size)) }
    lost = [0, 0, rng.below(16), rng.below(strip.size)][rng.below(4)]
    capture.extend(strip[..strip.size - lost])
  }

  capture
}

// Longer strips, in which about 16 blocks are a dropout or flat data, or that run into blank tape.
fn blank_capture(seed: Int) -> List<i16> {
  var rng = random.new(seed), capture = List<i16>()
  for _ in 0..rng.between(1, 2) {
    channel = [
      Channel.lorentzian(2.5, [9.0, 20.0][rng.below(2)]),
      Channel { taps: List.filled(rng.below(6), 0.0) + [-1000.0], offset: 5000.0 },
      peaked_head,
    ][rng.below(3)]

    run = if rng.chance(0.5) { written_as(0, rng.between(13, 20)) } else { [] }
    bytes = run + rng.bytes(8 * rng.between(15, 22) - min(run.size, 120))
    var strip = channel.read(encode(bytes), rng.below(1000))
    if rng.chance(0.3) { strip[rng.below(strip.size)] += 1 }
    if rng.chance(0.6) {
      (at, size) = (rng.between(325, strip.size - 900), rng.between(850, 1200))
      strip = strip[..at] + blank_tape(channel, size, seed) + strip[min(at + size, strip.size)..]
    }

    capture.extend(strip[..strip.size - [0, rng.below(200)][rng.below(2)]])
  }

  capture
}

// Two strips, and where the second starts. The gap is a whole number of blocks, so a reading of the
// first stays in step with the second. A dropout takes up to `most` of the second one's samples.
fn any_ruined_pair(seed: Int, most: Int) -> (List<i16>, Int) {
  var rng = random.new(seed)
  channel = [
    Channel.lorentzian(2.5, 20.0),
    Channel.gaussian(1.0, 20.0),
    peaked_head,
    plain_head,
  ][rng.below(4)]
  first = encode(rng.bytes(rng.below(33)))
  lead = first + List.filled(65 * rng.below(3), false)
  capture = channel.read(lead + encode(rng.bytes(rng.below(33))) + [false; 5], seed)

  (from, to) = (first.size - rng.between(10, 65), lead.size + rng.between(100, most))
  (overwritten(capture, from, blank_tape(channel, to - from, seed)), lead.size)
}

test "a scan finds what a plain version does" (seed: Int) {
  capture = each(any_capture(seed), blank_capture(seed), any_ruined_pair(seed, 325).0)
  expect scan(capture) == plain_scan(capture)
}

test "splitting a capture never changes what's reported" (sizes: List<u8>, seed: Int) {
  capture = each(any_capture(seed), blank_capture(seed), any_ruined_pair(seed, 325).0)
  var at_once = Scanner.new(), expected = List<Event>()
  at_once.push(capture, edit expected)

  // This caller clears the events after each piece.
  var split = Scanner.new(), events = List<Event>(), seen = List<Event>(), at = 0
  for size in sizes {
    end = min(at + size, capture.size)
    split.push(capture[at..end], edit events)
    seen.extend(events)
    events.clear()
    at = end
  }

  split.push(capture[at..], edit events)
  expect seen + events == expected

  at_once.finish(edit expected)
  split.finish(edit events)
  expect seen + events == expected
}

test "no strip reaches the data of the next, so long as that one's preamble ends soundly" (
  seed: Int,
) {
  (capture, second) = any_ruined_pair(seed, 255)
  strip = scan(capture)[0]
  expect strip.start <= 5 and strip.end - strip.start <= second + 325
}

test "a clean strip is found and reads back, whatever the pulse, if it has some run-out" (
  bytes: List<u8>,
  taps: [SmallTap; 6],
  offset: SmallTap,
  lead: u8,
) {
  if taps.all(tap => tap == 0) { return }  // This head has no preamble to find.

  // The head stays on the tape, which is all zeros around the strip.
  channel = Channel { taps: taps.map(tap => F64(tap)), offset: F64(offset) }
  bits = encode(bytes)
  [strip] = scan(channel.read(List.filled(lead, false) + bits + [false; 5])) else {
    panic("there isn't just one strip")
  }

  expect strip.is_whole and 0 <= strip.start - lead <= 5 and strip.end - strip.start == bits.size
  expect strip.output.bytes == bytes + List.filled(bytes.size.round_up(8) - bytes.size, u8(0))
}

test "a clean strip of flat data is found and reads back, whatever the pulse" (
  taps: [SmallTap; 6],
  offset: SmallTap,
  lead: u8,
) {
  // A narrow pulse may lie anywhere among the six taps.
  delayed = List.filled(each(0, 2, 5), 0.0) + taps.map(tap => F64(tap))
  channel = Channel { taps: copy delayed[..6], offset: F64(offset) }
  if channel.taps.all(tap => tap == 0.0) { return }  // This head has no preamble to find.

  bytes = written_as(each(u64(0), 0xffff_ffff_ffff_ffff), 20) + digits.bytes
  strips = scan(channel.read(List.filled(lead, false) + encode(bytes) + [false; 5]))
  expect strips.map(strip => (strip.is_whole, strip.output.bytes)) == [(true, bytes)]
}
