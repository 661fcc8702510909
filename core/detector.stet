// Reads the frames that follow the preamble. Each one lets out the block before it.

import masks
import ./costs { Window, window_size }
import ./layout { Block, block_bits, memory, payload_bits }
import ./pulse { Frame, Pulse, Sample, Scale, Tap, Training, tap_count }
import ./repair
import ./trellis { State, Trellis }

// A block whose parity failed, and what was flipped in it: its bit `start + i`, for each bit i
// that's set in `pattern`. Blocks count from 0, and a block's bit 64 is its parity bit.
pub data Patch { block: Int, start: Int, pattern: u8 }

// What a reader has given out. Readers only add to it, so take from it or clear it at any time.
pub data Output {
  bytes: List<u8> = [],

  // The bits that may be wrong, in order. Position p is bit p % 8 of the strip's byte p / 8.
  doubtful: List<Int> = [],
  patches: List<Patch> = [],
}

pub type Detector {
  pub readonly pulse: Pulse,
  pub readonly frames: Size = 0,
  scale: Scale,
  trellis: Trellis,

  // The samples of the block that's waiting to come out, and the five bits before it.
  held: [Sample; block_bits] = [0; block_bits],
  before: State = 0,
}

pub fn Detector.new(training: Training) -> Detector {
  scale = training.scale()
  Detector { pulse: training.pulse(), scale, trellis: Trellis.new(scale.taps) }
}

pub fn Detector.add(edit self, frame: Frame, edit output: Output) {
  samples = @scale.apply(frame)
  @trellis.advance(samples)
  if @frames > 0 {
    (block, after) = @trellis.trace_back()
    var window = Window { samples: [0; window_size], before: @before, block, after }
    window.samples[..block_bits].copy_from(@held)
    window.samples[block_bits..].copy_from(samples[..memory])
    @before = release(window, @scale.taps, @frames - 1, edit output).last_bits()
  }

  @held = samples
  @frames += 1
}

// Gives out a block, patched if it needs to be, and returns it as it went out.
fn release(window: Window, taps: [Tap; tap_count], number: Size, edit output: Output) -> Block {
  claim output.bytes == old output.bytes + layout.scramble(result.payload, number).le_bytes()
  claim if window.block.passes() {
    result == window.block and output.patches == old output.patches
  }

  claim if repair.choose_patch(window.block, costs.score(taps, window)) is some(flip) {
    result == flip.apply(window.block)
      and output.patches
        == old output.patches
          + [Patch { block: number, start: flip.start, pattern: flip.pattern() }]
  }

  // Whatever the patch was, no block goes out with bad parity.
  claim result.passes()

  scored = costs.score(taps, window)
  patch = repair.choose_patch(window.block, scored)
  var doubtful = repair.doubtful_bits(window.block, scored, patch)
  while doubtful != 0 {
    decreases doubtful

    output.doubtful.push(number * payload_bits + masks.first_set_bit(doubtful))
    doubtful = masks.clear_first_set_bit(doubtful)
  }

  var block = window.block
  if patch is some(flip) {
    block = flip.apply(block)
    output.patches.push(Patch { block: number, start: flip.start, pattern: flip.pattern() })
  }

  output.bytes.put_le64(layout.scramble(block.payload, number))
  block
}
