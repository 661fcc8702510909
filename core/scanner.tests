import /tests/helpers/checks { has_fixed_size }
import /tests/helpers/strips { hiss, silence, strip_a, strip_b }

fn describe(event: Event) -> Text {
  match event {
    :start(start) => "start {start.at}"
    :block(block) => block.bytes.utf8_lossy()
    :end(end) => if end.is_whole { "whole {end.at}" } else { "cut {end.at}" }
  }
}

// Each event, after the number of the sample that it came out with.
fn timeline(capture: [i16]) -> List<Text> {
  var scanner = Scanner.new(), events = List<Event>(), lines = List<Text>()
  for at, sample in capture {
    scanner.push([sample], edit events)
    for event in events { lines.push("{at}: {describe(event)}") }
    events.clear()
  }

  scanner.finish(edit events)
  lines + events.map(event => "finish: {describe(event)}")
}

test "each block comes out 400 samples after its parity bit, and the end with the last" {
  expect timeline(silence(1000) + strip_a() + silence(500)) == [
    "1344: start 1000",
    "1789: 01234567",
    "1854: 89012345",
    "1919: 67890123",
    "1984: 45678901",
    "2049: 23456789",
    "2049: whole 1715",
  ]
}

test "a strip that's cut short ends before the next one starts, and finishing gives out the rest" {
  expect timeline(strip_a()[..600] + strip_b()) == [
    "344: start 0",
    "789: 01234567",
    "854: 89012345",
    "919: 67890123",
    "944: cut 610",
    "944: start 600",
    "finish: Smeared!",
    "finish: whole 1055",
  ]
}

test "on blank tape, the end comes out with the sixteenth flat block, and nothing follows it" {
  lines = timeline(strip_a()[..600] + hiss(5000))
  expect lines.size == 22 and lines[21] == "2024: cut 1690"
  for block in 0..20 { expect lines[1 + block].starts_with("{789 + 65 * block}: ") }
}

test "finishing reports a start whose rivals never came" {
  size = each(325..=344)
  expect timeline(strip_a()[..size]) == ["finish: start 0", "finish: cut {size}"]
}

expect has_fixed_size(Scanner.new().state)
