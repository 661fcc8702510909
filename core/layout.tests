test "every window of six bits occurs five times in the preamble" {
  var counts = [0; 64]
  for start in 0..preamble_bits - memory {
    var window = 0
    for bit in preamble[start..start + memory + 1] { window = 2 * window + Int(bit) }
    counts[window] += 1
  }

  expect counts == [5; 64]
}

expect not preamble[preamble_bits - memory..].has(true)

test "a block passes until any one bit is flipped" (payload: u64) {
  block = Block.of(payload)
  expect block.passes()
  expect not Block { ..block, parity: not block.parity }.passes()
  for at in 0..payload_bits {
    expect not Block { ..block, payload: payload ^ (u64(1) << at) }.passes()
  }
}

test "scrambling twice changes nothing" (payload: u64, number: Size) {
  expect scramble(scramble(payload, number), number) == payload
}

// These are SplitMix64's first outputs from seed 0. Changing them would spoil strips already
// written.
test scramble {
  0, 0 => 0xe220_a839_7b1d_cdaf
  0, 1 => 0x6e78_9e6a_a1b9_65f4
}

test "a flip can reach the parity bit" {
  blank = Block { payload: 0, parity: false }
  expect blank.flipped(0b1, 64) == Block { payload: 0, parity: true }
  expect blank.flipped(0b1_1011, 60).last_bits() == 0b1_1011
  expect blank.flipped(0b111, 61) == Block { payload: 0b111 << 61, parity: false }
}
