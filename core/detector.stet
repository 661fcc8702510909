// Reads the frames that follow the preamble. Each one lets out the block before it.

import ./layout
import ./pulse { Frame, Pulse, Scale, Training }
import ./trellis { Trellis }

// What a reader has given out. Readers only add to it, so take from it or clear it at any time.
pub data Output { bytes: List<u8> = [] }

pub type Detector {
  pub readonly pulse: Pulse,
  scale: Scale,
  trellis: Trellis,
  pub readonly frames: Size,
}

pub fn Detector.new(training: Training) -> Detector {
  scale = training.scale()
  Detector { pulse: training.pulse(), scale, trellis: Trellis.new(scale.taps), frames: 0 }
}

pub fn Detector.add(edit self, frame: Frame, edit output: Output) {
  @trellis.advance(@scale.apply(frame))
  if @frames > 0 {
    (block, _) = @trellis.trace_back()
    output.bytes.put_le64(layout.scramble(block.payload, @frames - 1))
  }

  @frames += 1
}
