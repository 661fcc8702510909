// Streams a strip that has lost its postamble, then a long stretch of blank tape, then another
// strip. The first has to end long before the second starts.

import random
import smear { End, Event, Scanner }
import ../simulation { Channel }

const piece_size = 100_000
const pieces = 200

fn main() -> u8 {
  var rng = random.new(1), scanner = Scanner.new(), events = List<Event>()
  channel = Channel.lorentzian(2.5, 20.0)
  strip = channel.read(smear.encode(rng.bytes(80)))
  scanner.push(strip[..strip.size - 65], edit events)

  // There's a start, nine sound blocks, 16 flat ones and an end. The tenth block of data is flat,
  // since a flat stretch starts in it.
  for piece in 0..pieces {
    blank = Channel { ..channel, taps: [] }.read(List.filled(piece_size, false), piece)
    scanner.push(blank, edit events)
    if events.size != 27 or events[26] != :end(End { at: 455 + 65 * 24, is_whole: false }) {
      Log.line("there were {events.size} events after piece {piece} of the blank tape")
      return 1
    }
  }

  events.clear()
  scanner.push(strip, edit events)
  scanner.finish(edit events)
  end = 2 * strip.size - 65 + pieces * piece_size
  if events.size != 12 or events[11] != :end(End { at: end, is_whole: true }) {
    Log.line("the strip after the blank tape was misreported")
    return 1
  }

  0
}
