// Recovers tightly packed bits from a magnetic strip, where each bit bleeds into its neighbors.

pub module

must only panic explicitly

import ./core/writer

pub type Writer = writer.Writer

// Returns the bits of a whole strip. The bytes are padded with zeros to a multiple of eight.
pub fn encode(bytes: [u8]) -> List<Bool> {
  var bits = List<Bool>()
  var strip = Writer.start(edit bits)
  strip.write(bytes, edit bits)
  strip.finish(edit bits)
  bits
}
