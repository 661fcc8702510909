// How bytes are laid out on a strip: a preamble, then blocks, then a postamble.

// A bit's pulse reaches this many samples after its own.
pub const memory = 5

pub const block_bytes = 8
pub const payload_bits = 8 * block_bytes
pub const block_bits = payload_bits + 1

// The preamble is as long as this many blocks, so a reader can cut the whole strip into equal
// frames.
pub const preamble_frames = 5
pub const preamble_bits = preamble_frames * block_bits

// The payload is written from its lowest bit up, and the parity bit comes last.
pub data Block { payload: u64, parity: Bool }

pub fn Block.of(payload: u64) -> Block { Block { payload, parity: payload.count_ones() % 2 == 1 } }

// A block passes if it has an even number of ones.
pub fn Block.passes(self) -> Bool { (@payload.count_ones() + Int(@parity)) % 2 == 0 }

pub fn Block.bit(self, at: Int) -> Bool {
  require 0 <= at < block_bits

  if at == payload_bits { @parity } else { (@payload >> at) & 1 == 1 }
}

// Scrambles a block's payload, or unscrambles it. Many read heads give the same samples for a run
// of zeros as for a run of ones, or for 0101 as for 1010, so such runs mustn't reach the strip just
// because the data has them. The key is the block's output of SplitMix64.
pub fn scramble(payload: u64, block_number: Int) -> u64 {
  var key = (u64.wrap(block_number) +% 1) *% 0x9e37_79b9_7f4a_7c15
  key = (key ^ (key >> 30)) *% 0xbf58_476d_1ce4_e5b9
  key = (key ^ (key >> 27)) *% 0x94d0_49bb_1331_11eb
  payload ^ key ^ (key >> 31)
}

// Five zeros, and then de Bruijn cycles of orders 8 and 6. Every window of six bits occurs equally
// often, which makes the least-squares pulse a plain average. It ends in five zeros as well.
pub const preamble: [Bool; preamble_bits] = make_preamble()

fn make_preamble() -> [Bool; preamble_bits] {
  bits = List.filled(memory, false) + de_bruijn(8, 0b1011_1000) + de_bruijn(6, 0b11_0000)
  var fixed = [false; preamble_bits]
  fixed.copy_from(bits)
  fixed
}

// Runs a maximal shift register from zero back to zero. Flipping the feedback when all but the
// oldest bit are zero splices that state into its cycle.
fn de_bruijn(order: Int, feedback: u64) -> List<Bool> {
  require 1 <= order <= 8
  claim result.size == 1 << order

  newer = (u64(1) << (order - 1)) - 1
  var bits = List<Bool>(), register: u64 = 0
  for _ in 0..1 << order {
    bit = ((register & feedback).count_ones() % 2 == 1) != (register & newer == 0)
    register = ((register & newer) << 1) | u64(bit)
    bits.push(bit)
  }

  bits
}

// A reader gives out a block once it has seen the next, so the last one needs something after it.
pub const postamble = Block { payload: 0x6b8b_4567_327b_23c6, parity: false }

// Flips bit `start + i` of the block for each bit i that's set in the pattern.
pub fn Block.flipped(self, pattern: u8, start: Int) -> Block {
  require 0 <= start < block_bits, start + pattern.bit_width() <= block_bits
  claim every at in 0..block_bits {
    (result.bit(at) != @bit(at)) == (0 <= at - start < 8 and (pattern >> (at - start)) & 1 == 1)
  }

  claim (result.passes() == @passes()) == (pattern.count_ones() % 2 == 0)

  if start == payload_bits { return Block { ..self, parity: @parity != (pattern == 1) } }
  mask = u64(pattern) <<% start
  reaches_parity = start + pattern.bit_width() == block_bits
  prove mask.count_ones() + Int(reaches_parity) == pattern.count_ones() by bits
  proof parities_add(@payload, mask)
  Block { payload: @payload ^ mask, parity: @parity != reaches_parity }
}

proof fn parities_add(a: u64, b: u64) {
  claim (a ^ b).count_ones() % 2 == (a.count_ones() + b.count_ones()) % 2 by bits
}

// The five bits whose pulses reach into the next block, with the earliest lowest.
pub fn Block.last_bits(self) -> u8 {
  u8(@payload >> (block_bits - memory)) | (u8(@parity) << (memory - 1))
}
