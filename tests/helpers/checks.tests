// The checks that several files of tests make.

import smear { Output, Pulse, Reader, decode }

// Only a type that owns no memory and borrows none can be passed here.
pub fn has_fixed_size<T: Plain>(_value: T) -> Bool { true }

pub fn wrong_positions(sent: [u8], got: [u8]) -> List<Int> {
  List
    .filled_by(8 * sent.size, at => at)
    .filter(at => ((sent[at / 8] ^ got[at / 8]) >> (at % 8)) & 1 == 1)
}

// Every position of the blocks from `first` to `last`.
pub fn whole_blocks(first: Int, last: Int) -> List<Int> {
  List.filled_by(64 * (last + 1 - first), at => 64 * first + at)
}

pub fn can_finish(reader: Reader) -> Bool {
  reader.finish() catch _ { return false }
  true
}

// Decodes by the one call, and checks that one sample at a time gives the same.
pub fn decode_both_ways(samples: [i16]) -> Output {
  var reader = Reader.new(), output = Output {}
  for sample in samples { reader.push([sample], edit output) }
  if can_finish(reader) {
    expect decode(samples) == output
  } else {
    expect decode(samples) fails :cut_short
  }

  reader.finish()
  output
}

// What a new reader gives for these samples, whether or not they're a whole strip.
pub fn read_anew(samples: [i16]) -> Output {
  var reader = Reader.new(), output = Output {}
  reader.push(samples, edit output)
  output
}

// The pulse that a reader learns from the 325 samples at `start`, if it accepts them.
pub fn pulse_at(capture: [i16], start: Int) -> Pulse? {
  if start + 325 > capture.size { return none }
  var reader = Reader.new(), output = Output {}
  reader.push(capture[start..start + 325], edit output) catch _ { return none }
  reader.pulse()
}
