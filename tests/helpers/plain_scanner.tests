// A slow and obvious scanner, which has the whole capture at hand and trains anew at every start.
// It's there to check the real one, so it mustn't share that one's code.

import smear { Pulse, Strip, encode }
import /core/layout
import /core/plain
import /tests/helpers/checks { pulse_at, read_anew }
import /tests/helpers/plain_ending { plain_misread }

pub fn plain_scan(capture: [i16]) -> List<Strip> {
  starts = plain_starts(capture)
  var strips = List<Strip>()
  for n, (start, pulse) in starts {
    limit = if starts.get(n + 1) is some((next, _)) { next + 10 } else { capture.size }
    blank = plain_blank_end(capture[start..limit], pulse)
    latest = if blank is some(size) { start + size } else { limit }
    (end, is_whole) = plain_end(capture, start, latest)
    output = read_anew(capture[start..end])
    strips.push(Strip { start, end, is_whole, pulse, output })
  }

  strips
}

fn plain_starts(capture: [i16]) -> List<(Int, Pulse)> {
  var starts = List<(Int, Pulse)>(), first = 0
  while first < capture.size {
    if pulse_at(capture, first) is none {
      first += 1
      continue
    }

    rivals = List.filled_by(6, n => first + n).filter_map(at => (at, try pulse_at(capture, at)))
    winner = rivals.min_by(((at, pulse)) => (plain_error(capture, first, at, pulse), -at))
      else panic("the first is there")
    starts.push(winner)
    first = winner.0 + 65
  }

  starts
}

// The squared error that a start's pulse leaves on samples 10 to 324 of the first acceptable start,
// times the square of 320. Taps and offsets are means of 320 whole numbers, so this is exact.
fn plain_error(capture: [i16], first: Int, start: Int, pulse: Pulse) -> Int {
  var error = 0
  for n in first + 10..=first + 324 {
    var miss = F64(capture[n]) - pulse.offset
    for k, tap in pulse.taps {
      miss -= if layout.preamble[n - start - k] { tap } else { -tap }
    }

    error += ((320.0 * miss).round().to_int() else panic("it's finite")).pow(2)
  }

  error
}

// Where a strip ends, if that's by `limit` at the latest, and whether it's whole.
fn plain_end(capture: [i16], start: Int, limit: Int) -> (Int, Bool) {
  empty = encode("")
  for end in start + 390..=limit by 65 {
    if plain_misread(capture[start..end], empty[325..]) <= 4 { return (end, true) }
    if plain_misread(capture[start..end], empty[260..325]) <= 4 { return (end, false) }
  }

  (limit, false)
}

// Where the samples first have 16 flat blocks in a row given out, and aren't a clean strip's.
fn plain_blank_end(samples: [i16], pulse: Pulse) -> Int? {
  var flags = List<Bool>()
  for end in 455..=samples.size by 65 {
    flags.push(plain.is_flat(samples, flags.size))
    if flags.last_items(16) == [true; 16] and not plain_is_clean(samples[..end], pulse) {
      return end
    }
  }

  none
}

// Keeps every reading that explains the samples exactly, and has good parity in each block.
fn plain_is_clean(samples: [i16], pulse: Pulse) -> Bool {
  if pulse.noise > 0.0 { return false }

  var readings: List<List<Bool>> = [copy layout.preamble[320..]]
  for sample in samples[325..] {
    readings = readings.flat_map(bits => [bits + [false], bits + [true]]).filter(bits => {
      var level = pulse.offset
      for k, tap in pulse.taps {
        level += if bits[bits.size - 1 - k] { tap } else { -tap }
      }

      is_odd = bits.size % 65 == 5 and bits.last_items(65).count(bit => bit) % 2 == 1
      level == F64(sample) and not is_odd
    })
  }

  not readings.is_empty()
}
