import smear
import ../simulation { Channel }

const peaked_head = Channel { taps: [600.0, 1600.0, 1800.0, -1800.0, -1600.0, -600.0] }
const digits = "0123456789012345678901234567890123456789"

fn strip_of(text: Str) -> List<i16> { peaked_head.read(smear.encode(text)) }
fn silence(size: Size) -> List<i16> { List.filled(size, i16(0)) }

fn describe(event: Event) -> Text {
  match event {
    :start(start) => "start {start.at}"
    :block(block) => block.bytes.utf8_lossy()
    :end(end) => if end.is_whole { "whole {end.at}" } else { "cut {end.at}" }
  }
}

// Each event, after the number of the sample that it came out with.
fn timeline(capture: [i16]) -> List<Text> {
  var scanner = Scanner.new(), events = List<Event>(), lines = List<Text>()
  for at, sample in capture {
    scanner.push([sample], edit events)
    for event in events { lines.push("{at}: {describe(event)}") }
    events.clear()
  }

  scanner.finish(edit events)
  lines + events.map(event => "finish: {describe(event)}")
}

test "each block comes out 400 samples after its parity bit, and the end with the last" {
  expect timeline(silence(1000) + strip_of(digits) + silence(500)) == [
    "1344: start 1000",
    "1789: 01234567",
    "1854: 89012345",
    "1919: 67890123",
    "1984: 45678901",
    "2049: 23456789",
    "2049: whole 1715",
  ]
}

test "a strip that's cut short ends before the next one starts, and finishing gives out the rest" {
  expect timeline(strip_of(digits)[..600] + strip_of("Smeared!")) == [
    "344: start 0",
    "789: 01234567",
    "854: 89012345",
    "919: 67890123",
    "944: cut 610",
    "944: start 600",
    "finish: Smeared!",
    "finish: whole 1055",
  ]
}

test "on blank tape, the end comes out with the sixteenth flat block, and nothing follows it" {
  lines = timeline(strip_of(digits)[..600] + List.filled_by(5000, n => i16(100 - n % 2 * 200)))
  expect lines.size == 22 and lines[21] == "2024: cut 1690"
  for block in 0..20 { expect lines[1 + block].starts_with("{789 + 65 * block}: ") }
}

test "finishing reports a start whose rivals never came" {
  size = each(325..=344)
  expect timeline(strip_of(digits)[..size]) == ["finish: start 0", "finish: cut {size}"]
}

// Only a type that owns no memory and borrows none can be passed here.
fn has_fixed_size<T: Plain>(_value: T) -> Bool { true }

expect has_fixed_size(Scanner.new().state)
