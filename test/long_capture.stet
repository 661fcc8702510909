// Streams a long capture of many noisy strips to a scanner. Between them are gaps of silence or of
// full-scale garbage, and some strips are recorded over by the next.

import random
import smear { Event, Scanner }
import ../simulation { Channel }

const strips = 30_000

// What the scanner should report of a strip.
data Expected { start: Int, end: Int, is_whole: Bool, bytes: List<u8> }

// Checks off the events against the strips that are waiting, and clears them.
fn check_off(edit events: List<Event>, edit waiting: Deque<Expected>) -> Bool {
  for event in events {
    if waiting.is_empty() { return false }
    edit strip = waiting[0]
    match event {
      :start(start) => if start.at != strip.start { return false }
      :block(block) => {
        if not strip.bytes.starts_with(block.bytes) { return false }
        strip.bytes.remove_range(0, block.bytes.size)
      }
      :end(end) => {
        if (end.at, end.is_whole, strip.bytes.size) != (strip.end, strip.is_whole, 0) {
          return false
        }

        _ = waiting.pop_front()
      }
    }
  }

  events.clear()
  true
}

fn main() -> u8 {
  var rng = random.new(1), scanner = Scanner.new(), events = List<Event>()
  var waiting = Deque<Expected>(), start = 0
  for number in 0..strips {
    bytes = rng.bytes(8 * rng.between(1, 20))
    channel = Channel { ..Channel.lorentzian(2.5, 25.0), offset: F64(rng.between(-2000, 2000)) }
    var samples = channel.read(smear.encode(bytes), number)
    if number % 5 == 0 {
      // Without most of its postamble, the strip's last block never comes out.
      samples.truncate(samples.size - 30)
      end = start + samples.size + 10
      waiting.push_back(Expected { start, end, is_whole: false, bytes: bytes[..bytes.size - 8] })
    } else {
      waiting.push_back(Expected { start, end: start + samples.size, is_whole: true, bytes })
      gap = Channel { taps: [], noise: if rng.chance(0.5) { 0.0 } else { 1e9 } }
      samples.extend(gap.read(List.filled(rng.below(500), false), number))
    }

    start += samples.size
    scanner.push(samples, edit events)
    if not check_off(edit events, edit waiting) {
      Log.line("a strip was misreported while strip {number} went by")
      return 1
    }
  }

  scanner.finish(edit events)
  if not check_off(edit events, edit waiting) or not waiting.is_empty() {
    Log.line("finishing didn't give out the rest")
    return 1
  }

  0
}
