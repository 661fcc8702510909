// Reads the frames that follow the preamble. Each one lets out the block before it.

import masks
import ./costs { Window, window_size }
import ./damage { Flatness }
import ./ending { Landmark }
import ./layout { Block, block_bits, memory, payload_bits }
import ./model
import ./preamble { Preamble }
import ./pulse { Frame, Pulse, Sample, Scale, Tap, tap_count }
import ./repair
import ./trellis { State, Trellis }

// A block whose parity failed, and what was flipped in it: its bit `start + i`, for each bit i
// that's set in `pattern`. Blocks count from 0, and a block's bit 64 is its parity bit.
pub data Patch { block: Int, start: Int, pattern: u8 }

// What a reader has given out. Readers only add to it, so take from it or clear it at any time.
pub data Output {
  bytes: List<u8> = [],

  // The bits that may be wrong, in order. Position p is bit p % 8 of the strip's byte p / 8.
  doubtful: List<Int> = [],
  patches: List<Patch> = [],
}

pub type Detector {
  pub readonly pulse: Pulse,
  pub readonly frames: Size = 0,
  scale: Scale,
  trellis: Trellis,
  max_error: i128,
  flatness: Flatness,

  // A dropout in the preamble spoils the pulse, so then every block is damaged.
  has_preamble_dropout: Bool,

  // The samples of the block that's waiting to come out, and the five bits before it.
  held: [Sample; block_bits] = [0; block_bits],
  before: State = 0,
}
  claim @trellis.taps() == @scale.taps and @trellis.samples().size == @frames * block_bits
  claim if @frames > 0 { @held == @trellis.samples()[(@frames - 1) * block_bits..] }
  claim @flatness.samples().size == @frames * block_bits
  claim if @ends_in_silence() {
    every n in memory..block_bits { @held[n] == @held[memory] }
  }

// Every sample that the detector has been given, before scaling.
pub spec fn Detector.samples(self) -> [i16] { @flatness.samples() }

// Whether the last 60 of those are all the same, at any level.
pub spec fn Detector.ends_in_silence(self) -> Bool {
  (samples, size) = (@samples(), @samples().size)
  size >= 60 and every n in size - 60..size { samples[n] == samples[size - 1] }
}

// Whether `count` blocks or more have come out, and the last `count` were flat.
pub spec fn Detector.ends_flat(self, count: Int) -> Bool {
  damage.ends_flat(@samples(), count, @flatness.variance)
}

// Whether the window has this block's samples, and its bits from the block on are those of a path
// that explains all the samples so far with the least squared error.
spec fn Detector.is_best_at(self, window: Window, number: Int) -> Bool {
  (samples, path, start) = (@trellis.samples(), @trellis.best_path(), number * block_bits)
  model.is_best(@scale.taps, samples, path)
    and 0 <= start <= samples.size - window_size
    and (every n in 0..window_size { window.samples[n] == samples[start + n] })
    and every at in memory..memory + window_size {
      window.bit(at) == (model.sign_at(path, start + at) > 0)
    }
}

// Starts after a preamble.
pub fn Detector.new(preamble: Preamble) -> Detector {
  proved require preamble.is_complete()
  claim result.has_preamble_dropout == damage.has_preamble_dropout(preamble.training)
  claim result.frames == 0 and result.before == 0 and result.scale == preamble.training.scale()
  claim result.flatness.variance == preamble.training.variance()
  claim every error: Int {
    (error > result.max_error) == damage.fits_badly(error, preamble.training, result.scale)
  }

  training = preamble.training
  scale = training.scale()
  Detector {
    pulse: training.pulse(),
    scale,
    trellis: Trellis.new(scale.taps),
    max_error: damage.max_error(training, scale),
    flatness: Flatness.new(training.variance()),
    has_preamble_dropout: damage.finds_preamble_dropout(preamble),
  }
}

pub fn Detector.add(edit self, frame: Frame, edit output: Output) {
  claim @frames == old @frames + 1 and @scale == old @scale and @max_error == old @max_error
  claim @trellis.samples() == (old self).trellis.samples() + @scale.apply(frame)
  claim @flatness.samples() == (old self).flatness.samples() + frame
  claim @flatness.variance == old @flatness.variance
    and @has_preamble_dropout == old @has_preamble_dropout
  claim output.bytes.size == old output.bytes.size + 8 * min(old @frames, 1)
  claim if old @frames == 0 { output == old output and @before == old @before }

  // After a dropout in the preamble, every position that comes out is doubtful.
  claim if @has_preamble_dropout and old @frames > 0 {
    output.doubtful == old output.doubtful + range_list(64 * (old @frames - 1), 64 * old @frames)
  }

  // Every later frame lets out one block, as the best path has it, after the last as it went out.
  claim release.calls.size == min(old @frames, 1)
  claim every release(window, taps, max_error, is_flat_or_spoiled, number, after) returned block {
    number == old @frames - 1
      and taps == @scale.taps
      and max_error == @max_error
      and is_flat_or_spoiled
        == (@has_preamble_dropout or damage.is_flat(@samples(), number, @flatness.variance))
      and @is_best_at(window, number)
      and window.before == old @before
      and @before == block.last_bits()
      and output == after
  }

  samples = @scale.apply(frame)
  @trellis.advance(samples)
  is_flat_or_spoiled = @flatness.add(frame) or @has_preamble_dropout
  if @frames > 0 {
    (block, after) = @trellis.trace_back()
    var window = Window { samples: [0; window_size], before: @before, block, after }
    window.samples[..block_bits].copy_from(@held)
    window.samples[block_bits..].copy_from(samples[..memory])
    @before = release(window, @scale.taps, @max_error, is_flat_or_spoiled, @frames - 1, edit output)
      .last_bits()
  }

  @held = samples
  @frames += 1
}

// Whether a reader may take the latest frame for the postamble, so that every block has come out.
pub fn Detector.is_postamble_for_reader(self) -> Bool {
  // Whatever the preamble taught, silence is never the postamble.
  claim if @ends_in_silence() { not result }

  noise = @pulse.noise * @scale.ratio()
  @frames > 0 and ending.is_postamble_for_reader(@trellis.latest_bits(), @scale.taps, noise, @held)
}

// The landmark that a scanner takes the latest frame for, if any.
pub fn Detector.landmark_for_scanner(self) -> Landmark? {
  if @frames == 0 { none } else { ending.landmark_for_scanner(@trellis.latest_bits()) }
}

// How many of the latest blocks to come out were flat, in a row.
pub fn Detector.flat_run(self) -> Size {
  claim every count: Int { (result >= count) == @ends_flat(count) }

  @flatness.run
}

// Gives out a block, patched if it needs to be, and returns it as it went out. A block is damaged
// if it fits badly, which is measured here, or if it's flat, or spoiled by a dropout in the
// preamble.
fn release(
  window: Window,
  taps: [Tap; tap_count],
  max_error: i128,
  is_flat_or_spoiled: Bool,
  number: Size,
  edit output: Output,
) -> Block {
  claim output.bytes == old output.bytes + layout.scramble(result.payload, number).le_bytes()
  claim if window.block.passes() {
    result == window.block and output.patches == old output.patches
  }

  claim if repair.choose_patch(window.block, costs.score(taps, window)) is some(flip) {
    result == flip.apply(window.block)
      and output.patches
        == old output.patches
          + [Patch { block: number, start: flip.start, pattern: flip.pattern() }]
  }

  // No listed pattern that restores parity would explain the samples better than the patch does.
  claim if not window.block.passes() {
    every other: repair.Flip {
      if other.apply(window.block).passes() {
        Window { ..window, block: result }.error(taps)
          <= window.flipped(other.pattern(), other.start).error(taps)
      }
    }
  }

  // Whatever the patch was, no block goes out with bad parity.
  claim result.passes()

  // All of a damaged block is doubtful, and any other has just its own doubtful bits. Positions
  // count from the start of the strip, however far along it this block is.
  spec table = costs.score(taps, window)
  spec mask = repair.doubtful_bits(window.block, table, repair.choose_patch(window.block, table))
  claim if is_flat_or_spoiled or Window { ..window, block: result }.error(taps) > max_error {
    output.doubtful == old output.doubtful + range_list(64 * number, 64 * number + 64)
  } else {
    output.doubtful == old output.doubtful + positions(mask, number, payload_bits)
  }

  scored = costs.score(taps, window)
  patch = repair.choose_patch(window.block, scored)
  var block = window.block, error = Int(scored.error)
  if patch is some(flip) {
    block = flip.apply(block)
    error += flip.cost(scored)
    output.patches.push(Patch { block: number, start: flip.start, pattern: flip.pattern() })
  }

  is_damaged = is_flat_or_spoiled or error > max_error
  if is_damaged {
    list_whole_block(number, edit output.doubtful)
  } else {
    list_positions(repair.doubtful_bits(window.block, scored, patch), number, edit output.doubtful)
  }

  output.bytes.put_le64(layout.scramble(block.payload, number))
  block
}

inline fn list_whole_block(number: Size, edit list: List<Int>) {
  claim list == old list + range_list(64 * number, 64 * number + 64)

  for at in 0..payload_bits { list.push(number * payload_bits + at) }
}

// The place on the strip of each bit that's set among the first `count` of a block's mask, in
// order.
spec fn positions(mask: u64, number: Int, count: Int) -> [Int] {
  require 0 <= count <= payload_bits

  if count == 0 { return [] }
  at = count - 1
  positions(mask, number, at) + if has_bit(mask, at) { [64 * number + at] } else { [] }
}

inline fn list_positions(mask: u64, number: Size, edit list: List<Int>) {
  claim list == old list + positions(mask, number, payload_bits)

  var left = mask
  spec var done = 0
  while left != 0 {
    invariant 0 <= done <= payload_bits
    invariant every at in 0..payload_bits {
      has_bit(left, at) == (at >= done and has_bit(mask, at))
    }

    invariant list == old list + positions(mask, number, done)
    decreases left

    first = masks.first_set_bit(left)
    prove every at in done..first + 1 {
      positions(mask, number, at) == positions(mask, number, done)
    }

    list.push(number * payload_bits + first)
    left = masks.clear_first_set_bit(left)
    spec done = first + 1
  }

  prove every at in done..payload_bits + 1 {
    positions(mask, number, at) == positions(mask, number, done)
  }
}
