// Builds the strips that a scan is expected to find.

import smear { Output, Pulse, Strip }
import /tests/helpers/checks { pulse_at, read_anew }

const peaked_pulse = Pulse {
  taps: [600.0, 1600.0, 1800.0, -1800.0, -1600.0, -600.0],
  offset: 0.0,
  noise: 0.0,
}

pub const plain_pulse = Pulse { taps: [1000.0, 0.0, 0.0, 0.0, 0.0, 0.0], offset: 0.0, noise: 0.0 }

// A clean strip from the peaked head, with no doubts or patches.
pub fn whole(start: Int, end: Int, bytes: [u8] = "") -> Strip {
  Strip { start, end, is_whole: true, pulse: peaked_pulse, output: Output { bytes } }
}

pub fn cut(start: Int, end: Int, bytes: [u8] = "") -> Strip {
  Strip { ..whole(start, end, bytes), is_whole: false }
}

// A damaged block's bytes are whatever a reader gives. So this checks that a reader gives `size`
// bytes for the strip, which start with those that are known, and takes all but the doubts from it.
pub fn damaged(known: Strip, capture: [i16], size: Int, take doubtful: List<Int>) -> Strip {
  output = read_anew(capture[known.start..known.end])
  expect output.bytes.size == size and output.bytes.starts_with(known.output.bytes)
  pulse = pulse_at(capture, known.start) else panic("a reader accepts the preamble")
  Strip { ..known, pulse, output: Output { ..output, doubtful } }
}
