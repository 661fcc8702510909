// Cuts samples into frames and trains on them, for tests that drive the parts of a reader by hand.

import /core/preamble { Preamble }
import /core/pulse { Frame, Training }

pub fn frame_of(samples: [i16]) -> Frame {
  var frame: Frame = [0; 65]
  frame.copy_from(samples)
  frame
}

pub fn frames_of(samples: [i16]) -> List<Frame> { samples.chunks(65).map(frame_of) }

// The first 325 of these samples, gathered as a reader would.
pub fn preamble_of(strip: [i16]) -> Preamble {
  var preamble = Preamble.new()
  for frame in frames_of(strip[..325]) { preamble.add(frame) }
  preamble
}

pub fn training_of(strip: [i16]) -> Training { preamble_of(strip).training }
