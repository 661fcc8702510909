// Times the reader on simulated strips, and counts its mistakes. Then times the scanner.

import random
import smear { Event, Output, Reader, Scanner }
import ../simulation { Channel }

const strip_bytes = 4_000_000
const chunk_size = 4096

// Reads the strip as a streaming caller would, and returns millions of samples a second.
fn speed(samples: [i16]) -> F64 {
  var best = 0.0
  for _ in 0..5 {
    start = Clock.monotonic()
    var reader = Reader.new(), output = Output {}
    for chunk in samples.chunks(chunk_size) {
      reader.push(chunk, edit output)
      output.bytes.clear()
      output.doubtful.clear()
      output.patches.clear()
    }

    reader.finish()
    best = max(best, F64(samples.size) / (Clock.monotonic() - start).float_seconds() / 1e6)
  }

  best
}

// The same, for scanning a capture.
fn scan_speed(capture: [i16]) -> F64 {
  var best = 0.0
  for _ in 0..5 {
    start = Clock.monotonic()
    var scanner = Scanner.new(), events = List<Event>()
    for chunk in capture.chunks(chunk_size) {
      scanner.push(chunk, edit events)
      events.clear()
    }

    scanner.finish(edit events)
    best = max(best, F64(capture.size) / (Clock.monotonic() - start).float_seconds() / 1e6)
  }

  best
}

fn repeated(samples: [i16], size: Size) -> List<i16> {
  List.filled_by(size, at => samples[at % samples.size])
}

// Compares scanning each capture with reading a sound strip of as many samples.
fn report_scans(channel: Channel, samples: [i16]) {
  reading = speed(samples)
  empty = channel.read(smear.encode(""))
  blank = List.filled(samples.size, false)
  noise = Channel { taps: [], noise: 4000.0 }.read(blank)
  clean = Channel { taps: [600.0, 1600.0, 1800.0, -1800.0, -1600.0, -600.0] }
  print_row("Scanning", ["strips", "Msample/s", "slowdown"])
  for (name, capture) in [
    ("One long strip", copy samples),
    ("Strips with no data", repeated(empty, samples.size)),
    ("Preambles cut at 240", repeated(empty[..240], samples.size)),
    ("One clean strip", clean.read(smear.encode(List.filled(strip_bytes, u8(0))))),
    ("One clean, flat strip", clean.read(smear.encode("")[..325] + blank[325..])),
    ("A strip that runs on", empty[..325] + noise[325..]),
    ("Strips that go blank", repeated(empty[..325] + repeated([0], 1105), samples.size)),
    ("Noise", noise),
    ("Silence", repeated([0], samples.size)),
  ] {
    (strips, scanning) = (smear.scan(capture).size, scan_speed(capture))
    print_row(name, [strips.with_commas(), scanning.to_fixed(0), (reading / scanning).to_fixed(1)])
  }
}

fn wrong_bits(sent: [u8], got: [u8]) -> Int {
  var wrong = 0
  for at, byte in sent { wrong += (byte ^ got[at]).count_ones() }
  wrong
}

// Undoes the patches, to show what the Viterbi algorithm found by itself.
fn unpatched(output: Output) -> List<u8> {
  var bytes = copy output.bytes
  for patch in output.patches {
    for at in patch.start..min(patch.start + patch.pattern.bit_width(), 64) {
      bytes[8 * patch.block + at / 8] ^= ((patch.pattern >> (at - patch.start)) & 1) << (at % 8)
    }
  }

  bytes
}

fn print_row(name: Str, cells: [Text]) {
  Console.print(name.pad_end(24) + cells.map(cell => cell.pad_start(11)).join(""))
}

fn report(name: Str, bytes: [u8], samples: [i16]) {
  output = smear.decode(samples)
  wrong = wrong_bits(bytes, output.bytes)
  flagged =
    output.doubtful.count(at => ((bytes[at / 8] ^ output.bytes[at / 8]) >> (at % 8)) & 1 == 1)
  counts = [wrong_bits(bytes, unpatched(output)), wrong, wrong - flagged, output.doubtful.size]
  print_row(name, counts.map(count => count.with_commas()) + [speed(samples).to_fixed(0)])
}

// Takes `count` samples in every 2,000 from `others`, and spares the preamble and the postamble.
fn spliced(samples: [i16], others: [i16], count: Size) -> List<i16> {
  var mixed = copy samples
  for start in 1000..samples.size - smear.block_bits - count by 2000 {
    mixed[start..start + count].copy_from(others[start..start + count])
  }

  mixed
}

fn main() {
  var rng = random.new(1)
  bytes = rng.bytes(strip_bytes)
  bits = smear.encode(bytes)
  Console.print("{(8 * strip_bytes).with_commas()} bits on each strip")
  print_row("", ["unpatched", "patched", "unflagged", "doubtful", "Msample/s"])

  for (name, channel) in [
    ("Lorentzian 2.5, 20 dB", Channel.lorentzian(2.5, 20.0)),
    ("Lorentzian 2.5, 12 dB", Channel.lorentzian(2.5, 12.0)),
    ("Lorentzian 2.5, 10 dB", Channel.lorentzian(2.5, 10.0)),
    ("Lorentzian 2.5, 5 dB", Channel.lorentzian(2.5, 5.0)),
    ("Lorentzian 3.2, 13 dB", Channel.lorentzian(3.2, 13.0)),
    ("Gaussian 1.0, 15 dB", Channel.gaussian(1.0, 15.0)),
  ] {
    report(name, bytes, channel.read(bits))
  }

  // A dropout leaves just the head's noise, and a burst is noise as loud as the signal.
  channel = Channel.lorentzian(2.5, 20.0)
  samples = channel.read(bits)
  (silence, burst) = (Channel { ..channel, taps: [] }, Channel.lorentzian(2.5, 0.0))
  report("The first, dropouts", bytes, spliced(samples, silence.read(bits, 1), 100))
  report("The first, bursts", bytes, spliced(samples, burst.read(bits, 1), 100))
  report("The first, mostly blank", bytes, spliced(samples, silence.read(bits, 1), 1900))

  Console.print("")
  report_scans(channel, samples)
}
