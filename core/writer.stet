// Turns bytes into the bits to put on a strip.

import ./layout { Block, block_bits, block_bytes }

// Writes a strip of any length, a piece at a time.
pub unique type Writer {
  pending: [u8; block_bytes] = [0; block_bytes],
  filled: Size = 0,
  blocks: Size = 0,
} where filled < block_bytes

// Starts a strip, by adding its preamble to `bits`.
pub fn Writer.start(edit bits: List<Bool>) -> Writer {
  bits.extend(layout.preamble)
  Writer {}
}

// Adds the bits of each block that these bytes complete.
pub fn Writer.write(edit self, bytes: [u8], edit bits: List<Bool>) {
  for byte in bytes {
    @pending[@filled] = byte
    if @filled < block_bytes - 1 { @filled += 1 } else { @flush(edit bits) }
  }
}

// Ends the strip. If the last block isn't full, it's padded with zero bytes.
pub fn Writer.finish(take self, edit bits: List<Bool>) {
  if @filled > 0 { @flush(edit bits) }
  put(layout.postamble, edit bits)
}

fn Writer.flush(edit self, edit bits: List<Bool>) {
  put(Block.of(layout.scramble(@pending.load_le64(0), @blocks)), edit bits)
  @pending = [0; block_bytes]
  @filled = 0
  @blocks += 1
}

fn put(block: Block, edit bits: List<Bool>) {
  for at in 0..block_bits { bits.push(block.bit(at)) }
}
