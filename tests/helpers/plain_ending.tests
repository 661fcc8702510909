// A slow and obvious account of what a strip's last frame looks like.

import smear { encode }
import /core/plain
import /core/trellis { Trellis }
import /tests/helpers/frames { frame_of, frames_of, training_of }

// How many of the first 60 bits of a strip's last frame are read as other than these.
pub fn plain_misread(strip: [i16], expected: [Bool]) -> Int {
  scale = training_of(strip).scale()
  var paths = Trellis.new(scale.taps)
  for frame in frames_of(strip[325..]) { paths.advance(scale.apply(frame)) }
  bits = paths.latest_bits()
  List.filled_by(60, n => n).count(n => ((bits >> n) & 1 == 1) != expected[n])
}

// Whether the postamble's mean squared error on the last 60 samples, once they're scaled, is less
// than half of their variance.
pub fn plain_explains_half(samples: [i16]) -> Bool {
  scale = training_of(samples).scale()
  last = scale.apply(frame_of(samples.last_items(65)))[5..]
  error = plain.squared_error(scale.taps, last, encode("")[325..])
  F64(error) / 60.0 < plain.variance(last.map(sample => i16(sample))) / 2.0
}
