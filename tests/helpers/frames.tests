// Cuts samples into frames and trains on them, for tests that drive the parts of a reader by hand.

import /core/pulse { Frame, Training }

pub fn frame_of(samples: [i16]) -> Frame {
  var frame: Frame = [0; 65]
  frame.copy_from(samples)
  frame
}

pub fn frames_of(samples: [i16]) -> List<Frame> { samples.chunks(65).map(frame_of) }

// What a reader learns from the first 325 of these samples.
pub fn training_of(strip: [i16]) -> Training {
  var training = Training.new()
  for frame in frames_of(strip[..325]) { training.add(frame) }
  training
}
