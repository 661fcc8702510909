// Recovers tightly packed bits from a magnetic strip, where each bit bleeds into its neighbors.

pub module

must only panic explicitly

part proofs/splitting

import ./core/costs
import ./core/detector { Detector }
import ./core/layout
import ./core/preamble { Preamble }
import ./core/pulse { Frame }
import ./core/scanner
import ./core/writer

// The bytes, doubtful positions and patches that a reader has given out.
pub type Output = detector.Output

// What was flipped in a block whose parity failed.
pub type Patch = detector.Patch

// The taps, offset and noise that were learned from the preamble.
pub type Pulse = pulse.Pulse

// Writes a strip a piece at a time, where `encode` writes it all at once.
pub type Writer = writer.Writer

// Finds and reads every strip in a capture, a piece at a time.
pub type Scanner = scanner.Scanner

// What a scanner reports: a strip's `Start`, one of its blocks, or its `End`.
pub type Event = scanner.Event
pub type Start = scanner.Start
pub type End = scanner.End

// A strip starts with this many bits, and a reader has to be given their samples first.
pub const preamble_bits = layout.preamble_bits

// Each block holds eight bytes and a parity bit.
pub const block_bits = layout.block_bits

// A block comes out this many samples after the sample of its parity bit.
pub const delay = block_bits

// From a scanner, it comes out this many samples after.
pub const scan_delay = scanner.delay

// The error patterns that are scored. Each has a bit set for each bit that it flips, earliest
// lowest.
pub const patterns: [u8; 9] = costs.patterns

pub type Problem = no_preamble | cut_short

Problem is Shown {
  fn text(self) -> Text {
    match self {
      :no_preamble => "the samples don't start with a preamble that's louder than the noise"
      :cut_short => "the samples don't end where a strip does"
    }
  }
}

type Stage = gathering(Preamble) | reading(Detector) | refused

// Gathering ends as soon as it has the whole preamble.
fn Stage.is_sound(self) -> Bool {
  not (self is :gathering(preamble) and preamble.is_complete())
}

// Reads one strip, a piece at a time. It's made of fixed arrays, and holds nothing on the heap.
pub type Reader { frame: Frame, filled: Size, stage: Stage } where filled < block_bits
  claim @stage.is_sound()

// How many samples the reader has taken, unless it has refused the strip.
spec fn Reader.taken(self) -> Int { @stage.frames() * block_bits + @filled }

spec fn Stage.frames(self) -> Int {
  match self {
    :gathering(preamble) => preamble.training.frames
    :reading(detector) => layout.preamble_frames + detector.frames
    :refused => layout.preamble_frames
  }
}

// Each block's eight bytes are due 65 samples after its own 65, and the preamble has 325.
spec fn bytes_due(samples: Int) -> Int { 8 * (max(samples - 325 - 65, 0) / 65) }

pub fn Reader.new() -> Reader {
  claim result.taken() == 0

  Reader { frame: [0; block_bits], filled: 0, stage: :gathering(Preamble.new()) }
}

// Takes the strip's next samples, and adds the blocks that are now due to `output`. If the preamble
// isn't there, the call with its last sample fails, and so does every call after that.
pub fn Reader.push(edit self, samples: [i16], edit output: Output) fails Problem {
  claim identical(some(@progress(output, [])), settled((old self).progress(old output, samples)))
  claim fails == (@stage is :refused)

  // Every block comes out after the same delay, and a refused strip gives out nothing.
  claim if succeeds { @taken() == (old self).taken() + samples.size }
  claim output.bytes.size
    == old output.bytes.size + bytes_due(@taken()) - bytes_due((old self).taken())
  claim if fails { output == old output }

  // A strip can only be refused as its preamble ends, and then it stays refused.
  claim if old @stage is :reading(_) or (old self).taken() + samples.size < 325 { succeeds }
  claim if old @stage is :refused { fails }

  spec goal = settled(@progress(output, samples))
  var at: Size = 0
  while at < samples.size {
    invariant identical(settled(@progress(output, samples[at..])), goal)
    invariant if @stage is :refused {
      (old self).taken() + at >= 325
    } else {
      @taken() == (old self).taken() + at
    }

    // The output keeps pace with the samples that have been taken.
    invariant output.bytes.size
      == old output.bytes.size + bytes_due(@taken()) - bytes_due((old self).taken())
    invariant if @stage is not :reading(_) {
      output == old output and old @stage is not :reading(_)
    }

    decreases samples.size - at

    count = min(block_bits - @filled, samples.size - at)
    @frame[@filled..@filled + count].copy_from(samples[at..at + count])
    at += count
    if @filled + count < block_bits {
      @filled += count
    } else {
      @filled = 0
      @stage.add(@frame, edit output)
    }
  }

  if @stage is :refused { fail :no_preamble }
}

fn Stage.add(edit self, frame: Frame, edit output: Output) {
  proved require @is_sound()
  claim @is_sound()
  claim if old self is :refused { self is :refused } else { @frames() == (old self).frames() + 1 }
  claim if old self is :reading(_) { self is :reading(_) } else { output == old output }
  claim output.bytes.size
    == old output.bytes.size + if @frames() > layout.preamble_frames + 1 { 8 } else { 0 }

  if edit self is :reading(detector) {
    detector.add(frame, edit output)
  } else if edit self is :gathering(preamble) {
    preamble.add(frame)
    if preamble.is_complete() {
      self = if preamble.training.found_preamble() {
        :reading(Detector.new(preamble))
      } else {
        :refused
      }
    }
  }
}

// Checks that the samples stopped at the end of the postamble. There's nothing to flush, since that
// has already pushed the last block out.
pub fn Reader.finish(self) fails Problem {
  // It only succeeds after a whole number of frames, and never if the last one ends in silence.
  claim if succeeds {
    @taken() % 65 == 0 and @stage is :reading(detector) and not detector.ends_in_silence()
  }

  match @stage {
    :gathering(_) => fail :cut_short
    :reading(detector) => if @filled > 0 or not detector.is_postamble_for_reader() {
      fail :cut_short
    }
    :refused => fail :no_preamble
  }
}

// Returns what was learned from the preamble, once it has been read.
pub fn Reader.pulse(self) -> Pulse? {
  if @stage is :reading(detector) { detector.pulse } else { none }
}

// Reads the samples of a whole strip.
pub fn decode(samples: [i16]) -> Output fails Problem {
  var reader = Reader.new(), output = Output {}
  reader.push(samples, edit output)
  reader.finish()
  output
}

// A strip that was found in a capture. `end` is one past its last sample, and if it isn't whole, it
// was cut short there.
pub data Strip { start: Int, end: Int, is_whole: Bool, pulse: Pulse, output: Output }

// Finds and reads every strip in a whole capture, including those that are cut short.
pub fn scan(capture: [i16]) -> List<Strip> {
  var scanning = Scanner.new(), events = List<Event>()
  scanning.push(capture, edit events)
  scanning.finish(edit events)
  strips_of(events)
}

// Gathers the events of a whole capture.
fn strips_of(events: [Event]) -> List<Strip> {
  var strips = List<Strip>(), latest: Start? = none, output = Output {}
  for event in events {
    match event {
      :start(start) => latest = start
      :block(block) => {
        output.bytes.extend(block.bytes)
        output.doubtful.extend(block.doubtful)
        output.patches.extend(block.patches)
      }
      :end(End { at: end, is_whole }) => {
        Start { at: start, pulse } = latest else panic("a strip starts before it ends")
        strips.push(Strip { start, end, is_whole, pulse, output: replace(edit output, Output {}) })
      }
    }
  }

  strips
}

// Returns the bits of a whole strip. The bytes are padded with zeros to a multiple of eight.
pub fn encode(bytes: [u8]) -> List<Bool> {
  var bits = List<Bool>()
  var strip = Writer.start(edit bits)
  strip.write(bytes, edit bits)
  strip.finish(edit bits)
  bits
}
